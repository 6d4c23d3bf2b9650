import test_tabs { BrowserTab, css, open_tab }
import ./player { drag, open_with_upright_panel }

with test_tabs

fn caption(tab: BrowserTab) -> Text { tab.texts(css(".hidden-room .caption")).join("") }

test "a hint marks both places that an echo could be from" {
  tab = open_tab("/?room=3")
  tab.click("Dark room from B")
  tab.click("Hint")
  expect caption(tab)
    == "From B there's a wall at 1.8 m, 45° to the right. It lies along a blue mark in your room."
  expect tab.attribute(css(".hint"), "transform") == "translate(480 260)"
  expect tab.attribute(css(".hint path[transform='rotate(45)']"), "d") == "M -70 -177 h 140"
  expect tab.count(css(".hint path[transform='rotate(135)']")) == 1
  tab.click("Dark room from A")
  expect tab.count(css(".hint")) == 0
}

test "a hint goes when it's been followed, and the match isn't by ear" {
  tab = open_with_upright_panel()
  tab.click("Echo strip")
  tab.click("Hint")
  expect tab.count(css(".hint path")) == 1
  drag(tab, (620.0, 200.0), (760.0, 200.0))
  expect tab.count(css(".hint")) == 0 and tab.is_disabled("Hint")
  expect tab.is_visible("Room 1, matched")
}

test "starting over takes a hint away" {
  tab = open_tab("/")
  tab.click("Hint")
  tab.click("Start over")
  tab.click("Clear the bench")
  expect tab.count(css(".hint")) == 0
}
