import test_tabs { BrowserTab, css, open_blank_tab, open_tab }
import ./player { FakeSpeaker, bench, board, drag, open_with_upright_panel, press_all }
import ./saves { set_bench }
import ./speaker { Speaker }

with test_tabs

fn caption(tab: BrowserTab) -> Text { tab.texts(css(".hidden-room .caption")).join("") }

test "a hint marks both places that an echo could be from" {
  tab = open_tab("/?room=3")
  tab.click("Dark room from B")
  tab.click("Hint")
  expect caption(tab)
    == "From B there's a wall at 1.8 m, 45° to the right. It lies along a blue mark in your room."
  expect tab.attribute(css(".hint"), "transform") == "translate(480 260)"
  expect tab.attribute(css(".hint path[transform='rotate(45)']"), "d") == "M -70 -177 h 140"
  expect tab.count(css(".hint path[transform='rotate(135)']")) == 1
  tab.click("Dark room from A")
  expect tab.count(css(".hint")) == 0
}

test "a hint goes when it's been followed, and the match isn't by ear" {
  tab = open_with_upright_panel()
  tab.click("Echo strip")
  tab.click("Hint")
  expect tab.count(css(".hint path")) == 1
  drag(tab, (620.0, 200.0), (760.0, 200.0))
  expect tab.count(css(".hint")) == 0 and tab.is_disabled("Hint")
  expect tab.is_visible("Room 1, matched")
}

test "a hint comes back with the player, and when its echo goes missing again"
    with Speaker = FakeSpeaker {} {
  tab = open_tab("/?room=2")
  follow = "1" + " e".repeat(18) + " left".repeat(28)
  for (keys, shows) in [
    ("h", true),
    ("b", false),
    ("a", true),
    (follow, false),
    ("backspace", true),
  ] {
    press_all(tab, keys)
    expect caption(tab).starts_with("From A there's a wall at 1.0 m, 90° to the left") == shows
    expect tab.count(css(".hint path")) == Int(shows)
  }
}

test "starting over takes a hint away" {
  tab = open_tab("/")
  tab.click("Hint")
  tab.click("Start over")
  tab.click("Clear the bench")
  expect tab.count(css(".hint")) == 0

  // Nor does it come back when the ticks count as help.
  tab.click("Dark room from A")
  expect tab.count(css(".tick")) == 1 and tab.count(css(".hint")) == 0
}

test "when nothing is missing, a hint finds the stray and the spot that has it" {
  // This is the chapel, except that its right wall reaches up past the roof, where A can hear it.
  places = [(500, 660, 0), (310, 160, 150), (600, 110, 30), (140, 460, 90), (860, 400, 90)]
  tab = open_blank_tab()
  set_bench(tab, 7, places)
  tab.visit("/?room=7")
  tab.click("Dark room from C")
  tab.click("Hint")
  expect caption(tab)
    == "From A you have an echo too many, at 4.8 m, 90° to the right. Move that panel, or block it."
  expect tab.name_of(css(".sounding")) == "Your room from A" and tab.count(css(".hint")) == 0
}

test "a hint counts as help, and leaves the bench alone, even when nothing can be saved" {
  tab = open_with_upright_panel()
  tab.click("Echo strip")
  tab.set_storage_full(true)
  drag(tab, (620.0, 200.0), (660.0, 200.0))
  tab.click("Hint")
  expect board(tab) == "660,100 660,600"
  drag(tab, (660.0, 200.0), (760.0, 200.0))
  expect tab.is_visible("Room 1, matched")
}

test "starting over in another tab takes the hint away too, since it forgets the help" {
  tab = open_tab("/")
  tab.click("Echo strip")
  tab.press("h")
  expect tab.count(css(".hint")) == 1
  other = open_tab("/")
  other.click("Start over")
  other.click("Clear the bench")
  expect tab.count(css(".hint")) == 0 and caption(tab) == ""
}

test "a lit room gives no hint, so a match by ear stays one" {
  tab = open_with_upright_panel()
  drag(tab, (620.0, 200.0), (760.0, 200.0))
  tab.click("Put away")
  tab.press("h")
  expect tab.count(css(".hint")) == 0
  tab.click("Undo")
  expect tab.has_text(css(".headline"), "A match, by ear alone!")
}

test "a hint still counts in a tab that slept while another started over" {
  tab = open_with_upright_panel()
  tab.click("Echo strip")
  tab.click("Hint")
  set_bench(tab, 1, [], is_heard: false)
  drag(tab, (620.0, 200.0), (760.0, 200.0))
  expect tab.is_visible("Room 1, matched")
}

test "the Hint button doesn't say when a dragged panel is in the right place" {
  tab = open_with_upright_panel()
  tab.click("Echo strip")
  tab.point_at(bench, 620.0, 200.0)
  tab.pointer_down()
  tab.point_at(bench, 760.0, 200.0)
  expect tab.is_enabled("Hint")
  tab.pointer_up()
  expect tab.is_disabled("Hint")
}
