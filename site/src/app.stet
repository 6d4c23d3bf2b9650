import widgets/dialog
import widgets/tooltips
import ./bench { Bench }
import ./comparisons
import ./dark_room { DarkRoom }
import ./game
import ./hands
import ./headline { Headline }
import ./help { Help }
import ./hints
import ./keys
import ./listening
import ./lit_room { LitRoom }
import ./picks
import ./room_picker { RoomPicker }
import ./rules/aids
import ./rules/attempt { Attempt }
import ./rules/catalog
import ./rules/closely
import ./rules/echoes
import ./rules/hint
import ./rules/pairing { Comparison }
import ./rules/progress { Progress }
import ./rules/room { Room }
import ./speaker { Speaker, WebAudio }
import ./stations { Stations }
import ./strip { Strip }
import ./strip_switch

with Speaker = WebAudio {}

// These cover every handler, action and task, including any that's added later.

// Whatever changes a bench goes through Progress.record, which is proved to judge it.
claim never uses Attempt.after except [Progress.record]
claim never uses Storage.set except [game.record, strip_switch.set]

// Ticks and hints come only by way of aids, which is proved to hold them back until the help has
// been noted. `hints.ask` keeps its hint to itself, and `hints.shown` is the way to see it.
claim never uses Comparison.hidden_ticks except [aids.ticks_on_show, aids.hint_on_show, hint.choose]
claim never uses Comparison.built_ticks except [aids.ticks_on_show, aids.hint_on_show, hint.choose]
claim never uses hint.choose except [hints.ask]

// Without help, a dark room's echoes are only heard. They go to the click, the strip, a hint and a
// spot's tally. No other view may work them out, and only the bench and a lit room trace paths.
claim never uses comparisons.at except [listening.start_click, Strip, hints.shown, stations.Tally]

claim never uses closely.returns except [listening.start_click]
claim never uses closely.givers except [Strip]

// A pick's total comes by way of aids too, which holds it back until there's been a count or help.
claim never uses aids.pick_on_show except [picks.show_all]

claim never uses Room.echoes_of except [
  comparisons.compare_all,
  aids.pick_on_show,
  closely.returns,
  hint.choose,
  Room.accepts,
  catalog.room,
]

claim never uses echoes.reflections except [
  Room.echoes_of,
  closely.returns,
  closely.givers,
  catalog.room,
  bench.Paths,
  LitRoom,
]

// How well the rooms compare follows a drag, so it would lead the player to a match. Only a spot's
// tally may say, which waits until they've listened or had help, and the headline of a lit room.
claim never uses Comparison.paired except [stations.Tally, Room.accepts, hint.choose]
claim never uses Room.accepts except [Progress.record, Headline]

view Page() {
  <main class="game dark" on.keydown={keys.press(event)} on.keyup={hands.lift_key(event)}>
    <header><h1>"A Room From Its Echoes"</h1><RoomPicker/><Help/></header>
    <Headline/>
    if listening.is_soundless {
      <p class="alert warning" role="alert">
        "This browser won't make a sound. You can still play by the echo strip."
      </p>
    }
    <div class="sides"><DarkRoom/><Bench/></div>
    <Stations/>
    <dialog.ConfirmDialog/>
    <tooltips.Tooltips/>
  </main>
}
