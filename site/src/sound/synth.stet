// Makes each of the page's sounds from sine waves and noise.
import math { tau }
import random

// A MIDI note number, where 60 is middle C.
pub type Pitch = Int where 24 <= it <= 96

pub type Sound =
  | bell(Pitch)
  | piano(Pitch, Pitch, Pitch)
  | bass(Pitch)
  | key(pitch: u8)
  | cymbal
  | brush
  | stomp
  | click(is_first: Bool)
  | tap

pub const sample_rate = 44_100
const rate = F64(sample_rate)

// At this volume, the whole band can play at once without clipping.
pub const band_volume = 0.36

// One of the sine waves in a struck sound. Its frequency is `ratio` times the note's, and it falls
// to about a third of its `gain` in `fade` seconds.
data Partial { ratio: F64, gain: F64, fade: F64 }

const bell_partials = [
  Partial { ratio: 1.0, gain: 0.2, fade: 0.26 },
  Partial { ratio: 2.0, gain: 0.04, fade: 0.14 },
  Partial { ratio: 4.02, gain: 0.045, fade: 0.05 },
  Partial { ratio: 6.3, gain: 0.02, fade: 0.015 },
]

const piano_partials = [
  Partial { ratio: 1.0, gain: 0.075, fade: 0.15 },
  Partial { ratio: 2.002, gain: 0.045, fade: 0.12 },
  Partial { ratio: 3.006, gain: 0.022, fade: 0.08 },
  Partial { ratio: 4.015, gain: 0.014, fade: 0.05 },
  Partial { ratio: 5.03, gain: 0.008, fade: 0.03 },
]

// A song's piano rings on for as long as its key is held.
const key_partials = [
  Partial { ratio: 1.0, gain: 0.22, fade: 0.95 },
  Partial { ratio: 2.001, gain: 0.12, fade: 0.6 },
  Partial { ratio: 3.004, gain: 0.06, fade: 0.4 },
  Partial { ratio: 4.01, gain: 0.04, fade: 0.25 },
  Partial { ratio: 5.02, gain: 0.025, fade: 0.15 },
  Partial { ratio: 7.05, gain: 0.015, fade: 0.06 },
]

// The upper partials are strong, so that a phone's speaker can carry the bass line.
const bass_partials = [
  Partial { ratio: 1.0, gain: 0.24, fade: 0.18 },
  Partial { ratio: 2.0, gain: 0.14, fade: 0.13 },
  Partial { ratio: 3.0, gain: 0.07, fade: 0.08 },
  Partial { ratio: 4.0, gain: 0.035, fade: 0.05 },
  Partial { ratio: 6.0, gain: 0.02, fade: 0.02 },
]

// Metal rings at frequencies that aren't multiples of each other.
const cymbal_partials = [
  Partial { ratio: 1.0, gain: 0.008, fade: 0.08 },
  Partial { ratio: 1.47, gain: 0.009, fade: 0.07 },
  Partial { ratio: 1.93, gain: 0.008, fade: 0.06 },
  Partial { ratio: 2.61, gain: 0.007, fade: 0.05 },
]

const wood_partials = [
  Partial { ratio: 1.0, gain: 0.4, fade: 0.018 },
  Partial { ratio: 2.7, gain: 0.14, fade: 0.007 },
]

pub fn render(sound: Sound) -> List<F32> {
  var wave = List.filled(sample_rate * length_in_ms(sound) / 1000, 0.0)
  match sound {
    :bell(pitch) => strike(edit wave, hertz(pitch), bell_partials)
    :piano(low, middle, high) => for pitch in [low, middle, high] {
      strike(edit wave, hertz(pitch), piano_partials)
    }
    :bass(pitch) => strike(edit wave, hertz(pitch), bass_partials)
    :key(pitch) => {
      // An overtone that's too high for the sample rate would come back as a lower note.
      partials = key_partials.filter(it => hertz(pitch) * it.ratio < rate / 2.0)
      strike(edit wave, hertz(pitch), partials)
    }
    :cymbal => {
      strike(edit wave, 3150.0, cymbal_partials)
      hiss(edit wave, 6500.0, 16_000.0, 0.2, 0.045)
    }
    :brush => {
      thump(edit wave, 185.0, 0.1, 0.03)
      hiss(edit wave, 1200.0, 6000.0, 0.42, 0.055)
    }
    :stomp => {
      thump(edit wave, 56.0, 0.42, 0.07)
      hiss(edit wave, 250.0, 1100.0, 0.5, 0.012)
    }
    :click(is_first) => strike(edit wave, if is_first { 1480.0 } else { 990.0 }, wood_partials)
    :tap => hiss(edit wave, 900.0, 4000.0, 0.5, 0.012)
  }

  softened(wave)
}

pub fn length_in_ms(sound: Sound) -> Int {
  match sound {
    :key(_) => 4000
    :bell(_) => 1200
    :piano(_, _, _) | :bass(_) => 800
    :cymbal | :brush | :stomp => 400
    :click(_) | :tap => 120
  }
}

fn hertz(pitch: Int) -> F64 { 440.0 * (F64(pitch - 69) / 12.0).exp2() }

// How much of a sound is left after each sample.
fn decay(fade: F64) -> F64 { (-1.0 / (fade * rate)).exp() }

// Each partial is a point that spirals in toward the origin, which is far cheaper than a sine for
// every sample.
fn strike(edit wave: [F64], frequency: F64, partials: [Partial]) {
  for partial in partials {
    turn = tau * frequency * partial.ratio / rate
    (cosine, sine) = (turn.cos() * decay(partial.fade), turn.sin() * decay(partial.fade))
    var x = partial.gain, y = 0.0
    for edit sample in wave {
      sample += y
      (x, y) = (x * cosine - y * sine, x * sine + y * cosine)
    }
  }
}

// A drum's skin starts sharp, and drops to its own frequency.
fn thump(edit wave: [F64], frequency: F64, gain: F64, fade: F64) {
  (fading, settling) = (decay(fade), decay(0.018))
  var level = gain, sharpness = 1.8, angle = 0.0
  for edit sample in wave {
    sample += level * angle.sin()
    angle += tau * frequency * (1.0 + sharpness) / rate
    level *= fading
    sharpness *= settling
  }
}

// Noise, filtered to lie mostly between two frequencies.
fn hiss(edit wave: [F64], low: F64, high: F64, gain: F64, fade: F64) {
  (low_pull, high_pull) = (1.0 - decay(1.0 / (tau * low)), 1.0 - decay(1.0 / (tau * high)))
  fading = decay(fade)
  var noise = random.new(1), level = gain, below_high = 0.0, below_low = 0.0
  for edit sample in wave {
    below_high += (noise.float() * 2.0 - 1.0 - below_high) * high_pull
    below_low += (below_high - below_low) * low_pull
    sample += level * (below_high - below_low)
    level *= fading
  }
}

// Fades in over a millisecond and out over the last 50, so that neither end pops.
fn softened(wave: [F64]) -> List<F32> {
  List.filled_by(wave.size, i => {
    edge = min(F64(i) / (0.001 * rate), F64(wave.size - 1 - i) / (0.05 * rate))
    F32(wave[i] * min(edge, 1.0))
  })
}
