import test_tabs { BrowserTab, css }
import ./player { FakeSpeaker, bench, drag, hold, line_at, open_without_strip, press_all }
import ./speaker { Speaker }

with test_tabs, Speaker = FakeSpeaker {}

fn caption(tab: BrowserTab) -> Text { tab.texts(css(".yours .caption")).join("") }

// Where the blocked path starts, and where it ends as measured from there.
fn blocked_path(tab: BrowserTab) -> Text? {
  if tab.count(css(".blocked")) == 0 { return none }
  "{try tab.attribute(css(".blocked"), "transform")} {line_at(tab, ".blocked line").cut(' ').1 else ""}"
}

test "a blocked panel says so and draws its path, pick or no pick, until it can be heard" {
  tab = open_without_strip(2)
  press_all(tab, each("1 2 c", "1 2 c . ."))
  expect caption(tab) == "Panel 1 is in the way of panel 2."
  expect blocked_path(tab) == "translate(480 460) 0,-280"

  // Panel 1 is in front, and then the two coincide.
  for keys in ["1", "2 down down down", "1"] {
    press_all(tab, keys)
    expect caption(tab) == "" and blocked_path(tab) is none
  }
}

test "the reason follows a drag, and goes when the chosen panel is put away" {
  tab = open_without_strip(2)
  press_all(tab, "1 2 c")
  tab.point_at(bench, 500.0, 150.0)
  tab.pointer_down()
  tab.point_at(bench, 750.0, 150.0)
  expect caption(tab) == "Panel 2 doesn't face C." and blocked_path(tab) is none
  tab.pointer_up()

  drag(tab, (400.0, 180.0), (400.0, 460.0))
  for key in ["2", "1", each("1", "2")] {
    tab.press(key)
    expect caption(tab) == "Panel 1 runs through C, so nothing echoes there."
    expect blocked_path(tab) is none
  }

  tab.click("Put away")
  expect caption(tab) == ""
}

test "the reason follows a held key, and the spot where the player stands" {
  tab = open_without_strip(2)
  press_all(tab, "2")
  hold(tab, "right", 8)
  expect caption(tab) == "Panel 2 doesn't face A."
  tab.press("b")
  expect caption(tab) == ""
  tab.press("a")
  tab.press("escape")
  expect caption(tab) == ""
}

test "a panel that's carried from the rack has a reason, and one that's carried off has none" {
  tab = open_without_strip(2)
  tab.hover("Panel 2")
  tab.pointer_down()
  tab.point_at(bench, 700.0, 600.0)
  expect caption(tab) == "Panel 2 doesn't face A."
  tab.point_at(bench, 700.0, 780.0)
  expect caption(tab) == "Take a panel from the rack below, and build what you hear."
}

test "the lowest-numbered panel in the way is named, and the path ends at the nearest" {
  tab = open_without_strip(8)

  // These come out 1.5, 1.2 and 0.3 m down, and panel 3 is then brought to 1.9 m.
  press_all(tab, "2 3" + " down".repeat(7) + " 6")
  expect caption(tab) == "Panel 2 is in the way of panel 6."
  expect blocked_path(tab) == "translate(400 220) 0,-30"
}
