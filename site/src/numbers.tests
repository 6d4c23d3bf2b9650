// Which panel's number each tick carries, and where it's drawn as Chromium lays it out.
import random { Rng }
import test_tabs { BoundingBox, BrowserTab, css, open_tab }
import ./player { FakeSpeaker, open_at_size, press_all }
import ./rules/panel { Panel }
import ./rules/tour
import ./saves { set_bench }
import ./speaker { Speaker }

with test_tabs, Speaker = FakeSpeaker {}

test "the player's ticks carry their panels' numbers, the lowest if one is shared" {
  tab = open_tab("/?room=8")

  // Panels 2 and 4 lie together 70 cm ahead of A, and panel 3 is 30 cm behind it.
  press_all(tab, "3" + " down".repeat(13) + " 2 4" + " down".repeat(6))
  expect tab.texts(css("#station-a .tick")) == ["3", "2"]
  expect tab.texts(css("#station-a .tick.chosen")) == ["2"]

  // From B, panel 3 hides the others.
  expect tab.texts(css("#station-b .tick")) == ["3"] and tab.count(css("#station-b .chosen")) == 0
  tab.press("3")
  expect tab.texts(css(".tick.chosen")) == ["3", "3", "3"]
}

test "two ticks in one place keep their numbers apart" {
  tab = open_tab("/?room=2")
  press_all(tab, "1 2" + " down".repeat(19))
  [first, second] = tab.bounding_boxes(css("#station-b .tick text")) else panic("B has two ticks")
  expect not first.overlaps(second)
}

fn gap(a: BoundingBox, b: BoundingBox) -> F64 {
  (a.x + a.width / 2.0 - b.x - b.width / 2.0).hypot(a.y + a.height / 2.0 - b.y - b.height / 2.0)
}

fn part_of(tab: BrowserTab, echo: Str, part: Str) -> BoundingBox {
  tab.bounding_box(css("#station-a .tick[aria-label='Your room: {echo}'] {part}"))
}

test "two ticks at about the same distance each have their own number beside them" {
  tab = open_at_size(each(1280, 390), 844, room: 2)
  set_bench(tab, 2, [(410, 140, 160), (150, 450, 60)])
  for (keys, distance) in [("", "1.9 m"), ("2 right right", "1.8 m")] {
    press_all(tab, keys)
    (first, second) = ("1.8 m, 20° to the left", "{distance}, 60° to the left")
    for (number, own, other) in [("1", first, second), ("2", second, first)] {
      expect tab.texts(css("#station-a .tick[aria-label='Your room: {own}']")) == [number]
      text = part_of(tab, own, "text")
      (own_bead, other_bead) = (part_of(tab, own, "circle"), part_of(tab, other, "circle"))
      expect gap(text, own_bead) * 1.4 < gap(text, other_bead)
      expect not text.overlaps(own_bead) and not text.overlaps(other_bead)
    }
  }
}

// Room 8's panels, at nearly one distance from B and in nearly one direction, ahead or behind. Each
// only just reaches the end of its path, so that it seldom blocks the next.
fn crowd(edit rng: Rng) -> List<(Int, Int, Int)> {
  (room, spread) = (tour.rooms[7], 1 + rng.below(5))
  var distance = 20 + rng.below(150)
  var side = -90 + 5 * rng.below(30)
  var places = List<(Int, Int, Int)>()
  for index, wall in room.panels {
    distance += rng.below(8 * spread)
    side += 5 * rng.below(spread + 1)
    (ahead, shift) = (if index % 2 == 0 { 1 } else { -1 }, F64(wall.length / 2 - 8))
    (sin, cos) = (F64(side).to_radians().sin(), F64(side).to_radians().cos())
    x = room.spots[1].x + (F64(distance) * sin - shift * cos).to_int_clamped()
    y = room.spots[1].y - ahead * (F64(distance) * cos + shift * sin).to_int_clamped()
    panel = Panel.near(wall.length, x, y, ahead * side)
    places.push((panel.x, panel.y, panel.angle))
  }

  places
}

fn boxes(tab: BrowserTab, selector: Str) -> List<BoundingBox> {
  if tab.count(css(selector)) == 0 { [] } else { tab.bounding_boxes(css(selector)) }
}

fn is_inside(inner: BoundingBox, outer: BoundingBox) -> Bool {
  outer.x <= inner.x
    and inner.x + inner.width <= outer.x + outer.width
    and outer.y <= inner.y
    and inner.y + inner.height <= outer.y + outer.height
}

fn touches(a: BoundingBox, b: BoundingBox) -> Bool {
  BoundingBox { x: a.x - 2.0, y: a.y - 2.0, width: a.width + 4.0, height: a.height + 4.0 }.overlaps(
    b
  )
}

test "however ticks crowd, each number is in the clear, and nearest its own bead or joined to it" {
  set_time_limit(120s)
  width = each(1280, 390)
  tab = open_at_size(width, 844, room: 8)
  var rng = random.new(width), most = 0
  for _ in 0..25 {
    set_bench(tab, 8, crowd(edit rng))
    tab.press("{1 + rng.below(6)}")
    strip = tab.bounding_box(css("#station-b .strip"))
    (beads, numbers) = (boxes(tab, "#station-b .tick circle"), boxes(tab, "#station-b .tick text"))
    lines = boxes(tab, "#station-b .leader")
    expect numbers.size == beads.size
    for own, number in numbers {
      expect is_inside(number, strip) and not beads.any(bead => bead.overlaps(number))
      expect numbers.count(other => other.overlaps(number)) == 1
      is_nearest = beads.count(bead => gap(number, bead) <= gap(number, beads[own])) == 1
      expect is_nearest or lines.any(line => touches(line, number) and touches(line, beads[own]))
    }

    most = max(most, beads.size)
  }

  expect most >= 5
}
