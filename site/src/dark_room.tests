import test_tabs { BrowserTab, css, open_blank_tab, wait }
import ./player {
  FakeSpeaker, bench, drag, is_dark, line_at, open_with_upright_panel, press_all, tallies,
}
import ./rules/synth
import ./saves { exact_copy, save }
import ./speaker { Speaker }

with test_tabs

fn headline(tab: BrowserTab) -> Text { tab.texts(css(".headline p")).join("") }

test "a match lights the room, and lays the player's panels over it" with Speaker = FakeSpeaker {} {
  tab = open_with_upright_panel()
  tab.click("Dark room from A")
  drag(tab, (620.0, 200.0), (720.0, 200.0))
  expect is_dark(tab)
  drag(tab, (720.0, 200.0), (730.0, 250.0))
  expect line_at(tab, ".hidden-wall") == "760,100 760,600"
  expect line_at(tab, ".overlay") == "730,150 730,650"
  expect tab.count(css(".ray")) == 3
  expect headline(tab) == "A match! The dashes show where your panels stand."
  expect tallies(tab) == List.filled(3, "Sounds the same")
  wait(5s)
  expect Speaker.play.calls.last()?.args.sound == synth.chime()
}

test "sweeping a panel past the right place doesn't light the room" {
  tab = open_with_upright_panel()
  tab.point_at(bench, 620.0, 200.0)
  tab.pointer_down()
  tab.point_at(bench, 760.0, 200.0)
  expect is_dark(tab)
  tab.point_at(bench, 900.0, 200.0)
  tab.pointer_up()
  expect is_dark(tab)
}

test "a lit room stays lit, and says if the match has been spoiled" {
  tab = open_with_upright_panel()
  drag(tab, (620.0, 200.0), (760.0, 200.0))
  tab.click("Put away")
  tab.reload()
  expect not is_dark(tab)
  expect headline(tab) == "Your room no longer matches. Is there another shape that would?"
}

test "a match is by ear only if the dark room's ticks were never on show" {
  has_peeked = each(false, true)
  tab = open_with_upright_panel()
  tab.click("Echo strip")
  tab.click("Dark room from A")
  if has_peeked {
    tab.click("Echo strip")
    tab.click("Echo strip")
  }

  drag(tab, (620.0, 200.0), (760.0, 200.0))
  tab.click("Echo strip")
  expect headline(tab).starts_with("A match, by ear alone!") == not has_peeked
}

// Only a bench that was saved by hand, or under other rules, matches while its room is dark.
test "a bench that Undo brings back is judged like any other" {
  tab = open_blank_tab()
  save(tab, 1, exact_copy(1))
  tab.visit("/")
  tab.press_in("Panel 1: 7.6 m across, 3.5 m down, turned 90°", "backspace")
  expect is_dark(tab)
  tab.click("Undo")
  expect not is_dark(tab)
}

// All that the page says but for the player's own ticks, and how much of it looks like a match.
fn all_but_the_panel(tab: BrowserTab) -> (Text, Int) {
  words = tab.screen().lines().map(line => line.cut_text("(Your room: ").0.trim()).join("\n")
  (words, tab.count(css(".matched, .paired, .won, .lit, .hint")))
}

test "without help, nothing on the page says how near a dragged panel is to a match"
    with Speaker = FakeSpeaker {} {
  tab = open_with_upright_panel()
  press_all(tab, each("", "s", "s a b c", "s r"))
  tab.point_at(bench, 620.0, 200.0)
  tab.pointer_down()
  tab.point_at(bench, 950.0, 200.0)
  far_off = all_but_the_panel(tab)

  // These match from all the spots, from some of them and from none.
  for x in [760.0, 790.0, 720.0, 200.0] {
    for y in [200.0, 100.0, 300.0] {
      tab.point_at(bench, x, y)
      expect all_but_the_panel(tab) == far_off
    }
  }
}
