// Listens to a sound as a player would, for the tests that check what's played.
import ./synth { Sound }

// A click that was heard: the millisecond in which it began, and how its energy was shared, from 0
// if it was all in the left ear to 100 if it was all in the right.
pub data Heard { ms: Int, percent_right: Int }

pub fn clicks_in(sound: Sound) -> List<Heard> {
  var found = List<Heard>(), at = 0
  while at < sound.left.size {
    if max(sound.left[at].abs(), sound.right[at].abs()) < 0.02 {
      at += 1
      continue
    }

    end = min(at + 2000, sound.left.size)
    (left, right) = (energy(sound.left[at..end]), energy(sound.right[at..end]))
    percent_right = (100.0 * right / (left + right)).round().to_int_clamped()
    found.push(Heard { ms: at * 1000 / 44_100, percent_right })
    at = end
  }

  found
}

pub fn energy(samples: [F32]) -> F64 { samples.sum(sample => F64(sample) * F64(sample)) }
