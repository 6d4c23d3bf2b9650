// Both rooms' echoes on one clock.
import test_tabs { css, open_tab, wait }
import ./player {
  FakeSpeaker, hold, is_dark, last_played, last_sound, open_to_play_by_ear, open_without_strip,
  played, press_all, tally,
}
import ./rules/ears { peak_of, pitch_at }
import ./rules/echoes { Echo }
import ./rules/synth
import ./speaker { Speaker }

with test_tabs, Speaker = FakeSpeaker {}

test "Together goes on while a panel slides up to its echo, and the match is by ear" {
  set_time_limit(120s)
  tab = open_to_play_by_ear()
  tab.press("t")
  expect last_played() == [(373, 99), (979, 99)]
  expect pitch_at(last_sound(), 373) > pitch_at(last_sound(), 979) * 3 / 2
  expect tally(tab, :a) == "0 of 1 echo paired · 1 stray"
  for floor in ["#dark-room", "#bench"] { expect tab.attribute(css("{floor} .ring"), "r") == "640" }
  wait(5s)
  expect Speaker.play.calls.size == 1

  press_all(tab, "r t" + " right".repeat(22))
  for _ in 0..3 {
    wait(1500ms)
    expect tab.name_of(css(".sounding")) == "Together from A"
    expect last_played() == [(886, 99), (979, 99)]
  }

  tab.click("Later at A")
  expect tab.name_of(css(".sounding")) == "Together from A" and is_dark(tab)
  tab.press("right")
  expect not is_dark(tab) and tab.has_text(css(".headline"), "A match, by ear alone!")
}

test "two picked echoes land as one, and only Together with all echoes earns a count" {
  set_time_limit(120s)
  tab = open_without_strip(2)
  tab.press("1")
  for (key, steps) in [("e", 18), ("left", 28), ("down", 10)] {
    hold(tab, key, steps)
    tab.key_up(key)
  }

  expect tab.name_of(css(".panel")) == "Panel 1: 2.2 m across, 3.5 m down, turned 90°"
  tab.click("Later at A")
  tab.click("Together from A")
  echo = Echo { distance: 100, side: -90 }
  expect last_played() == [(233, 1)] and last_sound() == synth.together([echo], [echo])
  expect peak_of(last_sound()) < 1.0
  tab.click("Both from A")
  wait(5s)
  expect is_dark(tab) and tally(tab, :a) == "Listen to all echoes to compare"
  tab.click("Earlier at A")
  expect tally(tab, :a) == "Listen to your room to compare"
  tab.click("Together from A")
  expect tally(tab, :a) == "1 of 2 echoes paired"
}

test "in Together, the paths that are heard flash" {
  tab = open_without_strip(2)
  press_all(tab, "1 2" + " down".repeat(20) + " b t")
  expect tab.count(css(".path")) == 2 and tab.count(css(".flash")) == 2
  press_all(tab, ". t")

  // From B, panel 2 is 90 cm behind, and the dark room's nearest wall is 1.6 m ahead.
  expect last_played() == [(209, 50), (373, 50)]
  expect tab.count(css(".path")) == 2 and tab.count(css(".flash")) == 1
  expect tab.attribute(css("g:has(> .flash)"), "transform")?.ends_with(" 90)") == true
}

test "past the dark room's last echo, Together has just the click" {
  (room, heard_at) = each((66, some(960)), (149, none))
  tab = open_without_strip(room)
  for _ in 0..4 { tab.click("Later at B") }
  tab.click("Together from B")
  expect last_played().size <= 1 and last_played().first()?.0 == heard_at
  expect tab.is_enabled("Later at B")
}

test "a hint turns a repeated Together into both rooms in turn, and a practice sound ends Repeat" {
  tab = open_tab("/")
  press_all(tab, "1 r t")

  // The panel is 0.8 m from A and the hidden wall is 4.2 m, so a click lasts 1492 ms.
  yours = (186, 50)
  hidden = (979, 99)
  wait(2s)
  expect played() == [[yours, hidden], [yours, hidden]]
  tab.press("h")
  wait(7s)
  expect played()[2..] == [[hidden], [hidden], [yours], [hidden], [yours]]
  tab.click("How to play")
  tab.click("Far")
  wait(10s)
  tab.click("Back to the room")
  expect played()[7..] == [[(1166, 50)]] and not tab.is_checked("Repeat")
}
