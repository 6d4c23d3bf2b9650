// How to play, with sounds to train the ear on.
import icons { Icon }
import widgets/dialog
import widgets/shortcuts
import ./keys
import ./listening
import ./rules/echoes { Echo }
import ./rules/pairing { distance_tolerance, side_tolerance }
import ./rules/synth

table Sample | label: Str   | distance: Int | side: Int {
  near       | "Near"       | 100           | 0
  far        | "Far"        | 500           | 0
  left       | "Left"       | 250           | -90
  half_right | "Half right" | 250           | 45
  right      | "Right"      | 250           | 90
}

fn play(sample: Sample) {
  listening.fall_silent()
  listening.play(synth.click_and_echoes([Echo { distance: sample.distance, side: sample.side }]))
}

pub view Help() {
  var is_open = false

  <button class="ghost small" on.click={@is_open = true}>
    <Icon name={icons.headphones}/>"How to play"
  </button>
  if @is_open {
    <dialog.Dialog class="help" aria-label="How to play" on.close={@is_open = false}>
      <h2>"How to play"</h2>
      <p>
        "Click your tongue at A, B and C in the dark room. Then stand panels in your own room until "
        "it gives back the same echoes from all three."
      </p>
      <h3>"Tune your ears"</h3>
      <p>
        "Sound is slowed {synth.slowdown} times, so each meter to a wall adds about a quarter of a "
        "second. The ring spreads to show how far off the wall that you're hearing is."
      </p>
      <div class="row">
        for sample in Sample.all {
          <button class="small" on.click={play(sample)}>
            <Icon name={icons.volume_2}/>{sample.label}
          </button>
        }
      </div>
      <Rules/>
      <ListeningClosely/>
      <details>
        <summary>"Keys"</summary>
        <shortcuts.Sheet commands={keys.all_commands}/>
      </details>
      <footer>
        <button class="primary" on.click={@is_open = false}>"Back to the room"</button>
      </footer>
    </dialog.Dialog>
  }
}

view Rules() {
  <h3>"What echoes"</h3>
  <ul>
    <li>"A wall echoes once, if some part of it faces you squarely and nothing is in the way."</li>
    <li>"You always face up the page. Ahead and behind sound the same, so try another spot."</li>
  </ul>
  <h3>"What matches"</h3>
  <ul>
    <li>
      "Echoes pair one to one, within {distance_tolerance} cm and {side_tolerance}°. One of yours "
      "that's left over is a stray. Any room with no echo left over is a match, whatever its shape."
    </li>
    <li>
      "On the strip, get each amber bead into a blue box. To match a room by ear, switch the strip "
      "off before your first click, and take no hints."
    </li>
  </ul>
}

view ListeningClosely() {
  <h3>"Listen closely"</h3>
  <ul>
    <li>
      <b>"Later"</b>
      " and "
      <b>"Earlier"</b>
      " pick one echo at a spot, from the nearest on, and so does "
      "pressing its tick. The dark room then gives that echo alone, and your room only the chosen "
      "panel's. Go back to All echoes to get a count."
    </li>
    <li>
      "Once a spot has had a count, or you've had help, its pick gives the total, as in “Echo 3 of "
      "4”, and Later stops at the last. Until then, a pick past the last echo is just the click."
    </li>
    <li>
      <b>"Together"</b>
      " plays both rooms after one click, with yours higher. If yours comes first, "
      "the panel is too near. Switch on Repeat, press Together, and slide it until the two land as one."
    </li>
    <li>
      "If the chosen panel is silent, the bench says why. Picks, Together and these reasons aren't "
      "help, so a match is still by ear."
    </li>
  </ul>
}
