import widgets/dialog
import widgets/tooltips
import ./bench { Bench }
import ./dark_room { DarkRoom }
import ./game
import ./headline { Headline }
import ./help { Help }
import ./keys
import ./listening
import ./room_picker { RoomPicker }
import ./rules/attempt { Attempt }
import ./rules/progress { Progress }
import ./speaker { Speaker, WebAudio }
import ./stations { Stations }

with Speaker = WebAudio {}

// These cover every handler, action and task, including any that's added later.

// Whatever changes a bench goes through Progress.record, which is proved to judge it.
claim never uses Attempt.after except [Progress.record]
claim never uses Storage.set except [game.record, listening.set_strip]

view Page() {
  <main class="game dark" on.keydown={keys.press(event)}>
    <header><h1>"A Room From Its Echoes"</h1><RoomPicker/><Help/></header>
    <Headline/>
    if listening.is_soundless {
      <p class="alert warning" role="alert">
        "This browser won't make a sound. You can still play by the echo strip."
      </p>
    }
    <div class="sides"><DarkRoom/><Bench/></div>
    <Stations/>
    <dialog.ConfirmDialog/>
    <tooltips.Tooltips/>
  </main>
}
