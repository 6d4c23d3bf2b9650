// The hidden room once it's been matched, with a lamp at each spot and the player's panels over it.
import ./floor { WallLine }
import ./game
import ./hands
import ./rules/echoes { reflections }
import ./rules/geometry { Point, Wall }
import ./rules/layout { standing_walls }
import ./rules/panel { walls_of }

pub view LitRoom() {
  live walls = walls_of(game.room.panels)

  <g class="lit">
    <radialGradient id="lamplight">
      <stop offset="0" stop-color="#e4f5ff" stop-opacity="0.5"/>
      <stop offset="0.35" stop-color="#74c4ff" stop-opacity="0.3"/>
      <stop offset="1" stop-color="#2c6fc0" stop-opacity="0"/>
    </radialGradient>
    for i, lamp in game.room.spots key i {
      <circle class="lamp" cx={lamp.x} cy={lamp.y} r="680" fill="url(#lamplight)"/>
    }
    for i, lamp in game.room.spots key i {
      <g class="shadows">
        for j, wall in @walls key j { <polygon points={shadow(wall, lamp)}/> }
      </g>
    }
    for i, spot in game.room.spots key i {
      for found in reflections(@walls, spot) key found.wall {
        (x, y) = @walls[found.wall].reach(spot)
        <line class="ray" transform="translate({spot.x} {spot.y})" x2={x.round()} y2={y.round()}/>
      }
    }
    for i, wall in @walls key i { <WallLine class="hidden-wall" wall={wall}/> }
    for i, wall in standing_walls(hands.layout) key i { <WallLine class="overlay" wall={wall}/> }
  </g>
}

// The shadow's far corners are well off the floor.
fn shadow(wall: Wall, lamp: Point) -> Text {
  "{wall.start.x},{wall.start.y} {wall.end.x},{wall.end.y} {beyond(wall.end, lamp)} {beyond(wall.start, lamp)}"
}

fn beyond(point: Point, lamp: Point) -> Text {
  "{point.x + 20 * (point.x - lamp.x)},{point.y + 20 * (point.y - lamp.y)}"
}
