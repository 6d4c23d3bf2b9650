import test_tabs { BrowserTab, css, open_tab, wait }
import ./player {
  FakeSpeaker, bench, drag, last_played, open_with_upright_panel, picks, press_all, tallies, tally,
}
import ./rules/catalog
import ./rules/geometry { floor_depth, floor_width }
import ./saves { has_saved }
import ./speaker { Speaker }

fn tick(tab: BrowserTab, selector: Str) -> (Text, Text) {
  (tab.attribute(css(selector), "transform") else "", tab.name_of(css(selector)))
}

test "the dark room's ticks show only for spots that it's been heard from" with test_tabs {
  tab = open_tab("/")
  tab.click("Your room from B")
  expect tab.count(css(".tick")) == 0
  tab.click("Dark room from B")
  expect tick(tab, ".tick") == ("translate(340 90)", "Dark room: 3.4 m, 90° to the right")
  expect tab.count(css("#station-b .tick")) == 1
  expect tallies(tab) == ["Not heard yet", "0 of 1 echo paired", "Not heard yet"]
}

test "the player's ticks show each echo from each spot" with test_tabs {
  tab = open_tab("/")
  tab.click("Panel 1")
  expect tick(tab, "#station-a .tick")
    == ("translate(80 0)", "Your room: 0.8 m, straight ahead or behind")
  expect tick(tab, "#station-b .tick").0 == "translate(280 0)"

  // Turned 5° anticlockwise, it's 140 cos 5° + 80 sin 5° from C.
  tab.click("Turn left")
  expect tick(tab, "#station-c .tick") == ("translate(146 -5)", "Your room: 1.5 m, 5° to the left")
}

test "ticks pair up during a drag, and strays are counted" with test_tabs {
  tab = open_with_upright_panel()
  tab.click("Dark room from A")
  expect tally(tab, :a) == "0 of 1 echo paired · 1 stray" and tab.count(css(".paired")) == 0
  tab.point_at(bench, 620.0, 200.0)
  tab.pointer_down()
  tab.point_at(bench, 730.0, 200.0)
  expect tallies(tab) == ["Sounds the same", "Not heard yet", "Not heard yet"]
  expect tab.count(css(".paired")) == 2
}

test "without the strip there are no ticks, and a count has to be listened for" with test_tabs {
  tab = open_with_upright_panel()
  wait(200ms)
  tab.click("Echo strip")
  tab.click("Dark room from B")
  tab.click("Dark room from A")
  expect tab.count(css(".tick")) == 0
  expect tallies(tab)[..2] == ["0 of 1 echo paired · 1 stray", "Listen to your room to compare"]
  tab.click("Your room from B")
  drag(tab, (620.0, 200.0), (640.0, 200.0))
  wait(200ms)
  expect tallies(tab)[..2] == ["Listen to your room to compare", "0 of 1 echo paired · 1 stray"]
  tab.reload()
  expect not tab.is_checked("Echo strip")
}

test "every echo fits on the strip" {
  set_time_limit(120s)
  for number in 1..=catalog.last_number {
    for spot in catalog.room(number).spots {
      (across, down) = (max(spot.x, floor_width - spot.x), max(spot.y, floor_depth - spot.y))
      expect across * across + down * down <= strip_length * strip_length
    }
  }
}

test "with several echoes, it's the ones that pair that turn green" with test_tabs {
  tab = open_tab("/?room=2")
  press_all(tab, "a 2 up up")

  // From A, the left wall comes first, at 1 m. The panel pairs with the one ahead, at 2.6 m.
  expect tally(tab, :a) == "1 of 2 echoes paired"
  expect tick(tab, "#station-a .hidden.paired").0 == "translate(260 0)"
  expect tick(tab, "#station-a .yours.paired").0 == "translate(230 0)"

  box = ["x", "y", "width", "height"].map(
    it => tab.attribute(css("#station-a .paired rect"), it) else ""
  )
  expect box == ["-30", "-10", "60", "20"]
}

test "pairs and strays are counted apart, at each spot" with test_tabs {
  tab = open_tab("/?room=2")

  // Panel 2 is put just short of the wall ahead. Panel 1 goes 3.2 m behind A, where there's no
  // wall.
  press_all(tab, "a b c 2 up up 1" + " down".repeat(50))
  expect tallies(tab) == List.filled(3, "1 of 2 echoes paired · 1 stray")
  expect tick(tab, "#station-a .yours.paired").0 == "translate(230 0)"
  expect tick(tab, "#station-a .yours:not(.paired)").0 == "translate(320 0)"

  // From C the stray is the sooner of the two.
  expect tick(tab, "#station-c .yours.paired").0 == "translate(330 0)"
  expect tick(tab, "#station-c .yours:not(.paired)").0 == "translate(220 0)"
  expect tick(tab, "#station-c .hidden:not(.paired)").0 == "translate(260 -90)"
}

test "what was heard before starting over doesn't earn a count" with test_tabs {
  tab = open_tab("/")
  tab.click("Echo strip")
  tab.click("Your room from A")
  tab.click("Start over")
  tab.click("Clear the bench")
  tab.click("Dark room from A")
  expect tally(tab, :a) == "Listen to your room to compare"
}

test "one echo shows no ticks, and a press on a tick picks it"
    with test_tabs, Speaker = FakeSpeaker {} {
  tab = open_tab("/?room=8")
  tab.click("Later at A")
  expect tab.count(css(".tick")) == 0 and not has_saved(tab)
  tab.click("Earlier at A")
  expect tab.count(css(".tick.hidden")) == 5 and tab.count(css(".picked")) == 0
  tab.click("Your room from B")

  fourth = "Dark room: 4.1 m, 5° to the left"
  match each("click", "enter", "space") {
    "click" => tab.click(fourth)
    key => tab.press_in(fourth, key)
  }

  expect picks(tab) == ["Echo 4 of 5", "All echoes", "All echoes"] and last_played() == [(949, 46)]
  expect tab.name_of(css(".picked")) == fourth
    and tab.name_of(css(".sounding")) == "Dark room from A"
  tab.press("3")
  wait(200ms)
  expect tab.name_of(css(".panel")) == "Panel 3: 5.0 m across, 1.2 m down, turned 0°"
  expect last_played() == [(233, 50)] and tab.texts(css("#station-a .tick.chosen")) == ["3"]
  expect tab.name_of(css("#station-a .tick.chosen")) == "Your room: 1.0 m, straight ahead or behind"
}
