// Listens to a sound as a player would, for the tests that check what's played.
import ./synth { Sound }

// A click that was heard: the millisecond in which it began, and how its energy was shared, from 0
// if it was all in the left ear to 100 if it was all in the right.
pub data Heard { ms: Int, percent_right: Int }

pub fn clicks_in(sound: Sound) -> List<Heard> {
  var found = List<Heard>(), at = 0
  while at < sound.left.size {
    if max(sound.left[at].abs(), sound.right[at].abs()) < 0.02 {
      at += 1
      continue
    }

    end = min(at + 2000, sound.left.size)
    (left, right) = (energy(sound.left[at..end]), energy(sound.right[at..end]))
    percent_right = (100.0 * right / (left + right)).round().to_int_clamped()
    found.push(Heard { ms: at * 1000 / 44_100, percent_right })
    at = end
  }

  found
}

// The pitch of the echo that begins in this millisecond, in hertz, from how often it crosses zero
// over the 10 ms after its snap.
pub fn pitch_at(sound: Sound, ms: Int) -> Int {
  (from, to) = ((ms + 8) * 44_100 / 1000, (ms + 18) * 44_100 / 1000)
  ear = if energy(sound.left[from..to]) > energy(sound.right[from..to]) {
    sound.left
  } else {
    sound.right
  }

  var crossings = 0
  for at in from..to {
    if (ear[at] < 0.0) != (ear[at + 1] < 0.0) { crossings += 1 }
  }

  50 * crossings
}

pub fn peak_of(sound: Sound) -> F64 {
  var peak = 0.0
  for sample in sound.left + sound.right { peak = max(peak, F64(sample).abs()) }
  peak
}

pub fn energy(samples: [F32]) -> F64 { samples.sum(sample => F64(sample) * F64(sample)) }
