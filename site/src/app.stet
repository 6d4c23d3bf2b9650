import widgets/dialog
import widgets/tooltips
import ./bench { Bench }
import ./dark_room { DarkRoom }
import ./headline { Headline }
import ./help { Help }
import ./keys
import ./listening
import ./room_picker { RoomPicker }
import ./speaker { Speaker, WebAudio }
import ./stations { Stations }

with Speaker = WebAudio {}

view Page() {
  <main class="game dark" on.keydown={keys.press(event)}>
    <header><h1>"A Room From Its Echoes"</h1><RoomPicker/><Help/></header>
    <Headline/>
    if listening.is_soundless {
      <p class="alert warning" role="alert">
        "This browser won't make a sound. You can still play by the echo strip."
      </p>
    }
    <div class="sides"><DarkRoom/><Bench/></div>
    <Stations/>
    <dialog.ConfirmDialog/>
    <tooltips.Tooltips/>
  </main>
}
