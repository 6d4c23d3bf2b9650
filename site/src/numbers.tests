// Where the panels' numbers are drawn on the strip, as Chromium lays them out.
import test_tabs { BoundingBox, BrowserTab, css, open_blank_tab }
import ./player { FakeSpeaker, press_all, set_bench }
import ./speaker { Speaker }

with test_tabs, Speaker = FakeSpeaker {}

fn open_at_width(width: Int, room: Int) -> BrowserTab {
  tab = open_blank_tab()
  tab.resize(width, 844)
  tab.visit("/?room={room}")
  tab
}

fn gap(a: BoundingBox, b: BoundingBox) -> F64 {
  (a.x + a.width / 2.0 - b.x - b.width / 2.0).hypot(a.y + a.height / 2.0 - b.y - b.height / 2.0)
}

fn part_of(tab: BrowserTab, echo: Str, part: Str) -> BoundingBox {
  tab.bounding_box(css("#station-a .tick[aria-label='Your room: {echo}'] {part}"))
}

test "two ticks at about the same distance each have their own number beside them" {
  tab = open_at_width(each(1280, 390), 2)
  set_bench(tab, 2, [(410, 140, 160), (150, 450, 60)])
  for (keys, distance) in [("", "1.9 m"), ("2 right right", "1.8 m")] {
    press_all(tab, keys)
    (first, second) = ("1.8 m, 20° to the left", "{distance}, 60° to the left")
    for (number, own, other) in [("1", first, second), ("2", second, first)] {
      expect tab.texts(css("#station-a .tick[aria-label='Your room: {own}']")) == [number]
      text = part_of(tab, own, "text")
      (own_bead, other_bead) = (part_of(tab, own, "circle"), part_of(tab, other, "circle"))
      expect gap(text, own_bead) * 1.4 < gap(text, other_bead)
      expect not text.overlaps(own_bead) and not text.overlaps(other_bead)
    }
  }
}
