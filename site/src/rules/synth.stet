// Makes every sound from scratch, as samples for the left and right ears.
import math { pi, tau }
import random
import ./echoes { Echo }

pub const sample_rate = 44_100

// Real echoes from a room come within a few hundredths of a second, and blur into one.
pub const slowdown = 40
const centimeters_a_second = 34_300.0

// A sound from one side reaches the far ear this many seconds later.
const time_across_head = 0.00066

// A speaker can play up to 1. This leaves some room for a browser that changes the sample rate.
const highest_peak = 0.9

pub data Sound { left: List<F32>, right: List<F32> }

// The seconds that a slowed click takes to reach a wall and come back.
pub fn delay(distance: Int) -> F64 { 2.0 * F64(distance * slowdown) / centimeters_a_second }

// The player's own click is sharp. A wall takes the edge off it, so an echo is never taken for one.
const click = tongue_click(1.0)
const echo_click = tongue_click(0.35)

// As a constant, this would add 20 KB to the page.
fn high_echo_click() -> List<F64> { tongue_click(0.35, pitch: 2.0) }

// A tongue click is a brief ring of the mouth at two pitches, with a snap of noise at its start.
fn tongue_click(sharpness: F64, pitch: F64 = 1.0) -> List<F64> {
  var rng = random.new(1), samples = List<F64>()
  for index in 0..samples_in(0.05) {
    time = F64(index) / F64(sample_rate)
    body = (tau * pitch * (1050.0 - 3000.0 * time) * time).sin() * (-time / 0.008).exp()
    ring = (tau * pitch * 2900.0 * time).sin() * (-time / 0.003).exp()
    snap = (rng.float() * 2.0 - 1.0) * (-time / 0.0012).exp()
    attack = min(time / 0.0002, 1.0)
    samples.push(attack * (0.6 * body + sharpness * (0.35 * ring + 0.3 * snap)))
  }

  samples
}

// A click, and then its echoes. They're all that the sound depends on, so it gives nothing else
// away about a room.
pub fn click_and_echoes(echoes: [Echo]) -> Sound { mix_click(echoes, [], 1.0) }

// One click, and then both rooms' echoes on the same clock, with the player's an octave higher.
// It's mixed too quietly for any pile of echoes to overload, and then turned back up as far as it
// can be.
pub fn together(hidden: [Echo], built: [Echo]) -> Sound {
  headroom = F64(1 + hidden.size + built.size)
  var sound = mix_click(hidden, built, 1.0 / headroom)
  gain = F32(min(headroom, highest_peak / F64(max(peak(sound.left), peak(sound.right)))))
  for edit sample in sound.left { sample *= gain }
  for edit sample in sound.right { sample *= gain }
  sound
}

fn peak(channel: [F32]) -> F32 {
  var highest = F32(0.0)
  for sample in channel { highest = max(highest, sample.abs()) }
  highest
}

fn mix_click(echoes: [Echo], high_echoes: [Echo], volume: F64) -> Sound {
  farthest = (echoes + high_echoes).map(echo => Int(echo.distance)).max() else 0
  var sound = silence(delay(farthest) + 0.06)
  sound.add(click, 0.0, 0, 0.8 * volume)
  for echo in echoes { sound.add_echo(echo_click, echo, volume) }
  for echo in high_echoes { sound.add_echo(high_echo_click(), echo, volume) }
  sound
}

// A far echo is fainter, though much less so than in life, where it would be lost.
fn Sound.add_echo(edit self, samples: [F64], echo: Echo, volume: F64) {
  @add(samples, delay(echo.distance), echo.side, volume * 0.7 / (1.0 + F64(echo.distance) / 600.0))
}

// A rising chord that sweeps from left to right, for when the lights come on.
pub fn chime() -> Sound {
  var sound = silence(2.2)
  for index, pitch in [392.0, 493.88, 587.33, 783.99] {
    sound.add(bell(pitch), 0.12 * F64(index), index * 40 - 60, 0.2)
  }

  sound
}

fn bell(pitch: F64) -> List<F64> {
  List.filled_by(samples_in(1.8), index => {
    time = F64(index) / F64(sample_rate)
    tone = (tau * pitch * time).sin() + 0.25 * (2.0 * tau * pitch * time).sin()
    tone * min(time / 0.005, 1.0) * (-time / 0.3).exp()
  })
}

fn samples_in(seconds: F64) -> Size {
  (seconds * F64(sample_rate)).round().to_int_clamped(0, 60 * sample_rate)
}

fn silence(seconds: F64) -> Sound {
  quiet = List.filled(samples_in(seconds), F32(0.0))
  Sound { left: quiet, right: quiet }
}

// The nearer ear hears a sound both louder and sooner.
fn Sound.add(edit self, samples: [F64], start: F64, side: Int, loudness: F64) {
  pan = F64(side) / 90.0
  balance = (1.0 + 0.9 * pan) * pi / 4.0
  lag = time_across_head * pan
  mix(edit @left, samples, start + max(lag, 0.0), loudness * balance.cos())
  mix(edit @right, samples, start + max(-lag, 0.0), loudness * balance.sin())
}

// Echoes that land together are held within what a speaker can play.
fn mix(edit channel: List<F32>, samples: [F64], start: F64, gain: F64) {
  offset = samples_in(start)
  for index, sample in samples {
    channel[offset + index] = F32((F64(channel[offset + index]) + sample * gain).clamp(-1.0, 1.0))
  }
}
