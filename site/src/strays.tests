// Which echo is left over, when more than one could pair.
import test_tabs { BrowserTab, css, open_tab }
import ./player { FakeSpeaker, is_dark, press_all, tallies, tally }
import ./saves { set_bench }
import ./speaker { Speaker }

with test_tabs, Speaker = FakeSpeaker {}

fn strays(tab: BrowserTab, station: Str) -> List<Text> {
  tab.texts(css("#station-{station} .tick.yours:not(.paired)"))
}

fn paired(tab: BrowserTab, station: Str) -> List<Text> {
  tab.texts(css("#station-{station} .tick.yours.paired"))
}

test "the strip and the hint blame the panel that's off its wall, and not one that's exactly right" {
  tab = open_tab("/?room=24")
  set_bench(tab, 24, [(160, 170, 125), (620, 160, 10), (750, 490, 125), (320, 520, 45)])
  for letter in ["A", "B", "C"] { tab.click("Dark room from {letter}") }
  expect tallies(tab) == ["Sounds the same", "Sounds the same", "3 of 3 echoes paired · 1 stray"]
  expect strays(tab, "c") == ["1"] and paired(tab, "c").has("4")
  tab.click("Hint")
  expect tab.texts(css(".hidden-room .caption")) == [
    "From C you have an echo too many, at 4.1 m, 55° to the left. Move that panel, or block it.",
  ]
  press_all(tab, "1" + " left".repeat(3) + " down".repeat(7))
  expect tab.name_of(css(".panel.chosen")) == "Panel 1: 1.3 m across, 2.4 m down, turned 125°"
  expect not is_dark(tab)
}

test "of two echoes that could pair with one, the closer does, with a degree counted as 3 cm" {
  tab = open_tab("/?room=2")
  set_bench(tab, 2, [(320, 80, 0), (280, 620, 10)])
  tab.click("Dark room from A")

  // Panel 1 misses by 20, and panel 2 by 33 and then by 18.
  expect paired(tab, "a") == ["1"] and strays(tab, "a") == ["2"]
  expect tally(tab, :a) == "1 of 2 echoes paired · 1 stray"
  press_all(tab, "2 q")
  expect paired(tab, "a") == ["2"] and strays(tab, "a") == ["1"]
  expect tally(tab, :a) == "1 of 2 echoes paired · 1 stray"
}

test "an echo pairs with the closer of two, unless the other way makes more pairs" {
  tab = open_tab("/?room=30")
  set_bench(tab, 30, [(430, 70, 165)])
  tab.click("Dark room from B")
  expect tab.name_of(css("#station-b .hidden.paired")).starts_with("Dark room: 2.7 m")
  set_bench(tab, 30, [(430, 70, 165), (400, 570, 15)])
  tab.click("Dark room from B")
  expect tally(tab, :b) == "2 of 3 echoes paired" and strays(tab, "b") == []
}

test "a tie goes the same way, whichever panel is where" {
  tab = open_tab("/?room=2")
  ahead = (320, 80, 0)
  behind = (320, 600, 0)
  set_bench(tab, 2, each([ahead, behind], [behind, ahead]))
  tab.click("Dark room from A")
  expect tab.name_of(css("#station-a .yours.paired")).starts_with("Your room: 2.8 m")
  expect tab.name_of(css("#station-a .yours:not(.paired)")).starts_with("Your room: 2.4 m")
  expect tally(tab, :a) == "1 of 2 echoes paired · 1 stray"
}
