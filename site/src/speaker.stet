// Where sounds go. It's a port, so that a test can hear exactly what the page plays.
import browser
import ./rules/synth { Sound, sample_rate }

pub port Speaker {
  // Plays a sound in place of the one before. It's false if this browser can't make sounds.
  play(sound: Sound) -> Bool
  hush()
}

// A browser allows sound only after a click or a key press, so this is made for the first sound.
var audio: AudioContext? = none
var voice: AudioBufferSourceNode? = none

pub data WebAudio {}

pub WebAudio is Speaker {
  fn play(self, sound: Sound) -> Bool { start_voice(sound) }
  fn hush(self) { stop_voice() }
}

fn start_voice(sound: Sound) -> Bool {
  stop_voice()
  if @audio is none and window.supports("AudioContext") { @audio = AudioContext() }
  context = @audio else return false
  wake(context)
  buffer = AudioBuffer(length: sound.left.size, number_of_channels: 2, sample_rate: sample_rate)
  buffer.copy_to_channel(sound.left, 0)
  buffer.copy_to_channel(sound.right, 1)
  source = AudioBufferSourceNode(context, buffer: buffer)
  source.connect(context.destination)
  source.start()
  @voice = source
  true
}

fn stop_voice() {
  if @voice.take() is some(source) { source.stop() }
}

// A phone suspends the page's sound for a call, and doesn't bring it back by itself.
action wake(context: AudioContext) {
  overlap if running

  await context.resume() catch e { Log.line("couldn't resume the sound: {e}") }
}
