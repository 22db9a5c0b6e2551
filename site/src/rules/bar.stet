// A bar is counted "1 & 2 & 3 & 4 &", and each of those eight counts is a step. Steps are numbered
// from 0, and the numbers run on from one bar to the next.

pub const steps_per_bar = 8

// Musical time is measured in ticks, so that it means the same at any tempo. These are the groove's
// ticks. A MIDI file has its own, and song/lilt.stet says how they fit together.
pub const ticks_per_step = 1000
pub const ticks_per_bar = steps_per_bar * ticks_per_step

// Where a step comes in its bar.
pub type Place = Int where 0 <= it < steps_per_bar

pub fn place_of(step: Int) -> Place { step.floor_mod(steps_per_bar) }

pub fn bar_of(step: Int) -> Int { step.floor_div(steps_per_bar) }

pub fn is_beat(step: Int) -> Bool { step.floor_mod(2) == 0 }

// What is printed over a step, such as "2" or "&".
pub fn count_mark(step: Int) -> Text {
  if is_beat(step) { "{place_of(step) / 2 + 1}" } else { "&" }
}

// What a step is called in a sentence, such as "beat 2" or "the & of 2".
pub fn count_name(step: Int) -> Text {
  beat = place_of(step) / 2 + 1
  if is_beat(step) { "beat {beat}" } else { "the & of {beat}" }
}

expect (place_of(-1), bar_of(-1)) == (7, -1)
expect (place_of(8), bar_of(8)) == (0, 1)
expect (count_mark(10), count_mark(11)) == ("2", "&")
expect (count_name(6), count_name(15)) == ("beat 4", "the & of 4")
