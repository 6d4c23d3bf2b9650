// The workbench, where the player builds their room.
import icons { Icon }
import ./floor { Grid, WallLine }
import ./focus
import ./game
import ./hands
import ./hints { HintMarks }
import ./listening { Click }
import ./reasons { BlockedPath }
import ./rules/closely { all_echoes }
import ./rules/echoes { reflections }
import ./rules/geometry { Point, Wall }
import ./rules/layout { standing, standing_walls, wall_at }
import ./rules/panel { Panel, turn_step }
import ./rules/synth
import ./spots { Spots }
import ./words { meters }

pub view Bench() {
  <section
    class="side yours"
    aria-label="Your room"
    on.pointerup={hands.lift_pointer(event)}
    on.pointercancel={hands.call_off(:pointer_canceled(event.id))}
  >
    <div class="frame">
      <h2>"Your room"</h2>
      <svg
        id="bench"
        class="floor"
        viewBox={floor.view_box}
        role="group"
        aria-label="The workbench"
      >
        <Grid/>
        <HintMarks/>
        <Paths/>
        <BlockedPath/>
        <Panels/>
        <Spots source={:yours}/>
      </svg>
      <p class="caption" role="status">{caption()}</p>
    </div>
    <div class="tools">
      <Rack/>
      <PanelTools/>
    </div>
  </section>
}

fn caption() -> Text {
  if reasons.in_words() is some(reason) { return reason }
  if standing(hands.layout).is_empty() {
    return "Take a panel from the rack below, and build what you hear."
  }

  if game.number > 1 or game.current.is_lit { return "" }
  "Drag the panel to slide it, or drag one of its ends to turn it."
}

// The path of each echo in the player's room, from where they stand. It flashes as it's heard.
view Paths() {
  live walls = standing_walls(hands.layout)
  live place = game.room.place_of(listening.spot)

  <g class="paths" transform="translate({@place.x} {@place.y})">
    for found in reflections(@walls, @place) key found.wall {
      (x, y) = @walls[found.wall].reach(@place)
      <line class="path" x2={x.round()} y2={y.round()}/>
      if listening.click_in(:yours) is some(click) and is_heard(click, @walls[found.wall], @place) {
        <g key={click.id} transform="translate({x} {y})">
          <circle class="flash" r="46" style.animation-delay="{synth.delay(found.echo.distance)}s"/>
        </g>
      }
    }
  </g>
}

fn is_heard(click: Click, wall: Wall, place: Point) -> Bool {
  click.pick == all_echoes
    or (wall_at(hands.layout, click.chosen) is some(chosen) and chosen.shares_path(wall, place))
}

// The panels' unseen margins overlap, so a press on any of them goes to the nearest panel. It's
// kept from moving the focus, which would choose the panel on top instead. A finger's moves
// are kept from scrolling, for browsers that ignore `touch-action` inside an <svg>.
view Panels() {
  <g
    class="panels"
    on.pointerdown={hands.grab_nearest(event)}
    on.pointermove={hands.drag(event)}
    on.mousedown.prevent={}
    on.touchmove.prevent={}
  >
    for index, wall in standing_walls(hands.layout) key index { <PanelMargins wall={wall}/> }
    for index, slot in hands.layout key index {
      // A panel that's being carried off the floor is still drawn.
      carried = if hands.dragged is some(drag) and drag.index == index {
        some(drag.held_panel())
      } else {
        slot
      }
      if carried is some(shown) {
        <LoosePanel index={index} shown={shown} is_leaving={slot is none}/>
      }
    }
  </g>
}

view PanelMargins(wall: Wall) {
  <WallLine class="reach body" wall={wall}/>
  for which, end in [wall.start, wall.end] key which {
    <circle class="reach end" cx={end.x} cy={end.y} r="34"/>
  }
}

view LoosePanel(index: Int, shown: Panel, is_leaving: Bool) {
  live wall = shown.wall()

  <g
    class="panel"
    class.chosen={hands.chosen == index}
    class.leaving={is_leaving}
    tabindex="0"
    role="group"
    aria-label="Panel {index + 1}: {meters(shown.x)} across, {meters(shown.y)} down, turned {shown.angle}°"
    on.focus={focus.gain(index)}
    on.blur={focus.lose()}
  >
    <g class="body">
      <WallLine class="board" wall={@wall}/>
      <circle class="tag" cx={shown.x} cy={shown.y} r="17"/>
      <text x={shown.x} y={shown.y}>"{index + 1}"</text>
    </g>
    for which, end in [@wall.start, @wall.end] key which {
      <circle class="knob end" cx={end.x} cy={end.y} r="12"/>
    }
  </g>
}

view Rack() {
  <div class="rack" role="group" aria-label="Panels">
    for index, slot in game.current.layout key index {
      length = game.room.panels[index].length
      <button
        class="plain"
        class.out={slot is not none}
        aria-label="Panel {index + 1}"
        aria-pressed={hands.chosen == index and slot is not none}
        on.click={hands.click_rack(index, event)}
        on.pointerdown={hands.grab(index, :rack, event)}
        on.pointermove={hands.drag(event)}
      >
        <span class="plank" style.width="{length / 16}px"></span>
        <span><b>"{index + 1}"</b>" · {length / 100} m"</span>
      </button>
    }
  </div>
}

view PanelTools() {
  live has_none = hands.chosen_panel is none

  <div class="tool-buttons">
    <Tool label="Turn left" disabled={@has_none} on.click={hands.turn(-turn_step)}>
      <Icon name={icons.rotate_ccw}/>
    </Tool>
    <Tool label="Turn right" disabled={@has_none} on.click={hands.turn(turn_step)}>
      <Icon name={icons.rotate_cw}/>
    </Tool>
    <Tool label="Put away" disabled={@has_none} on.click={hands.put_away()}>
      <Icon name={icons.archive}/>
    </Tool>
    <Tool label="Undo" disabled={not game.history.can_undo()} on.click={hands.undo()}>
      <Icon name={icons.undo_2}/>
    </Tool>
    <Tool label="Redo" disabled={not game.history.can_redo()} on.click={hands.redo()}>
      <Icon name={icons.redo_2}/>
    </Tool>
  </div>
}

view Tool(label: Str, children: view(), ...button) {
  <button class="ghost icon" aria-label={label} data-tip={label} ...>children()</button>
}
