// Which echo of how many, and when the page may say.
import test_tabs { BrowserTab, css, open_tab, wait }
import ./player { FakeSpeaker, is_dark, last_played, open_without_strip, picks, press_all, tally }
import ./saves { exact_copy, save }
import ./speaker { Speaker }

with test_tabs, Speaker = FakeSpeaker {}

// Whether the latest sound was the click and one echo, within 2 ms of this.
fn gave_one_echo_at(ms: Int) -> Bool {
  last_played() is [(heard_at, _)] and (heard_at - ms).abs() <= 2
}

test "a pick says which echo of how many, and Later stops at the last" {
  tab = open_tab("/?room=8")
  tab.click("Dark room from C")
  for pick in 1..=4 {
    tab.click("Later at C")
    expect picks(tab) == ["All echoes", "All echoes", "Echo {pick} of 4"]
  }

  expect gave_one_echo_at(1266) and tab.is_disabled("Later at C")
  wait(5s)
  before = tab.screen()
  tab.press(".")
  expect Speaker.play.calls.size == 5 and tab.screen() == before
  tab.click("Earlier at C")
  expect picks(tab)[2] == "Echo 3 of 4" and gave_one_echo_at(917)
  tab.click("Later at C")
  expect picks(tab)[2] == "Echo 4 of 4"
}

test "each spot has its own total" {
  tab = open_tab("/?room=7")
  for letter in ["A", "B"] { tab.click("Dark room from {letter}") }
  for (letter, total, ms) in [("A", 2, 1026), ("B", 5, 1120)] {
    for _ in 0..total { tab.click("Later at {letter}") }
    expect gave_one_echo_at(ms) and tab.is_disabled("Later at {letter}")
  }

  expect picks(tab) == ["Echo 2 of 2", "Echo 5 of 5", "All echoes"]
}

test "without the strip, a count brings its spot's total, which outlasts it" {
  tab = open_without_strip(8)
  tab.click("Both from C")
  wait(5s)
  expect tally(tab, :c) == "0 of 4 echoes paired"
  press_all(tab, ". . . . .")
  expect picks(tab)[2] == "Echo 4 of 4" and tab.is_disabled("Later at C")

  tab.press("1")
  tab.click("Later at A")
  expect tally(tab, :c) == "Listen to all echoes to compare"
  expect picks(tab) == ["Echo 1", "All echoes", "Echo 4 of 4"] and tab.is_disabled("Later at C")
}

test "a tick's pick has the total too, and panels don't change it" {
  tab = open_tab("/?room=8")
  tab.click("Dark room from B")
  tab.click(css("#station-b .tick[aria-label^='Dark room: 2.1 m']"))
  expect picks(tab)[1] == "Echo 2 of 5" and gave_one_echo_at(497)
  press_all(tab, "1 2 3")
  expect tab.count(css(".panel")) == 3 and picks(tab)[1] == "Echo 2 of 5"
  for _ in 0..2 { tab.click("Earlier at B") }
  expect picks(tab)[1] == "All echoes"
}

test "a period at the last echo doesn't interrupt Repeat" {
  tab = open_tab("/?room=6")
  tab.click("Dark room from A")
  tab.click("Repeat")
  press_all(tab, "t . . .")
  expect picks(tab)[0] == "Echo 3 of 3" and gave_one_echo_at(933)

  // A's farthest echo is at 4 m, so a click lasts 1446 ms.
  sounds = Speaker.play.calls.size
  wait(700ms)
  tab.press(".")
  wait(700ms)
  expect Speaker.play.calls.size == sounds and Speaker.hush.calls.is_empty()
  expect picks(tab)[0] == "Echo 3 of 3" and tab.name_of(css(".sounding")) == "Together from A"
  wait(100ms)
  expect Speaker.play.calls.size == sounds + 1 and gave_one_echo_at(933)
  expect tab.name_of(css(".sounding")) == "Together from A"
}

test "a lit room gives its totals, after a reload too" {
  set_time_limit(120s)
  tab = open_tab("/?room=1")
  press_all(tab, "1" + " e".repeat(18) + " right".repeat(23))
  for _ in 0..2 {
    tab.click("Later at B")
    expect not is_dark(tab) and picks(tab)[1] == "Echo 1 of 1" and gave_one_echo_at(793)
    expect tab.is_disabled("Later at B")
    tab.reload()
  }
}

// Room 8 has six panels, and four echoes at C.
fn step_past_the_last(tab: BrowserTab) {
  for pick in 1..=6 {
    tab.click("Later at C")
    expect picks(tab)[2] == "Echo {pick}"
  }

  expect tab.is_disabled("Later at C") and last_played() == []
}

test "until there's been a count or help, neither the pick nor Later says how many there are" {
  tab = open_without_strip(8)
  for button in each<List<Str>>(
    [],
    ["Echo strip"],
    ["Dark room from C"],
    ["Your room from C"],
    ["Together from B"],
    ["Your room from C", "Your room from A", "Panel 1", "Dark room from C"],
    ["Together from C", "Room 7", "Room 8"],
    ["Together from C", "Hint", "Start over", "Clear the bench"],
  ) {
    tab.click(button)
  }

  wait(5s)
  step_past_the_last(tab)
}

test "a count that comes by Undo brings the total for good" {
  tab = open_without_strip(8)
  for button in ["Your room from C", "Your room from A", "Panel 1", "Dark room from C"] {
    tab.click(button)
  }

  step_past_the_last(tab)
  tab.click("Undo")
  expect tally(tab, :c) == "0 of 4 echoes paired" and picks(tab)[2] == "Echo 4 of 4"
  tab.click("Redo")
  expect tally(tab, :c) == "Listen to all echoes to compare" and picks(tab)[2] == "Echo 4 of 4"
}

test "a pick that's past the last echo becomes the last, however its total appears" {
  tab = open_without_strip(8)
  step_past_the_last(tab)
  tab.click("Dark room from A")
  always(
    () => picks(tab)[2] is "Echo 6" | "Echo 4 of 4",
    () => match each("strip", "hint", "match", "other tab") {
      "strip" => tab.click("Echo strip")
      "hint" => tab.click("Hint")
      "match" => {
        save(tab, 8, exact_copy(8))
        press_all(tab, "1 up")
      }
      else => open_tab("/?room=8").click("Hint")
    },
  )
  wait(5s)
  expect picks(tab)[2] == "Echo 4 of 4" and tab.is_disabled("Later at C")
  tab.click("Dark room from C")
  expect gave_one_echo_at(1266)
  tab.click("Earlier at C")
  expect picks(tab)[2] == "Echo 3 of 4" and gave_one_echo_at(917)
}

test "a pick past the last echo has its old number again when another tab starts over" {
  tab = open_without_strip(8)
  step_past_the_last(tab)
  other = open_tab("/?room=8")
  other.click("Hint")
  expect picks(tab)[2] == "Echo 4 of 4"
  other.click("Start over")
  other.click("Clear the bench")
  expect picks(tab)[2] == "Echo 6"
}
