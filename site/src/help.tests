import test_tabs { css, open_tab, role }
import ./player { FakeSpeaker, played }
import ./speaker { Speaker }

with test_tabs

test "each sample sounds as its label says" with Speaker = FakeSpeaker {} {
  tab = open_tab("/")
  tab.click("How to play")
  for label in ["Near", "Far", "Left", "Half right", "Right"] { tab.click(label) }
  expect played() == [[(233, 50)], [(1166, 50)], [(583, 1)], [(583, 82)], [(583, 99)]]
}

test "the game takes no keys while the help is open" {
  tab = open_tab("/")
  tab.click("How to play")
  tab.press("1")
  tab.click("Back to the room")
  expect tab.count(role(:dialog)) == 0 and tab.count(css(".panel")) == 0
  tab.press("1")
  expect tab.count(css(".panel")) == 1
}

test "the help teaches listening closely, and lists its keys" {
  tab = open_tab("/")
  tab.click("How to play")
  expect tab.texts(css(".help b")) == ["Later", "Earlier", "Together"]
  expect tab.has_text(role(:dialog), "the bench says why")
  expect tab.has_text(role(:dialog), "gives the total, as in “Echo 3 of 4”")
  tab.click("Keys")
  for (label, key) in [("Both rooms together", "T"), ("Earlier echo", ","), ("Later echo", ".")] {
    at = tab.texts(css(".shortcuts dt")).find(label) else panic("{label} isn't listed")
    expect tab.texts(css(".shortcuts dd"))[at] == key
  }
}
