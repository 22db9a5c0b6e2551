// Where a groove puts each moment of a song, and how a song's time is measured.
//
// A beat is a quarter note, and has two steps: its own and its "&". There are four units.
//
//   Unit                      To a beat              Called
//   The opened file's tick    division               `tick`, or a note's `start` and `end`
//   The groove's tick         2,000                  `moment`, or `from` and `to`
//   The grain                 2,000 * division       `grain`
//   The saved file's tick     refinement * division  `saved_tick`
//
// The first two are both whole numbers of grains, so every answer in grains is exact. An event's
// tick is placed at a grain, which then becomes milliseconds to be heard (tempos.stet), a groove's
// tick to be drawn (roll.stet), or the nearest saved tick (lending.stet).
//
// Say that the division is 120, and each "&" leans by 250. The first "&" is the file's tick 60, and
// falls at the groove's tick 1,250. That's grain 150,000, and it's saved at tick 600.
//
// - A Stride is one step, with the groove's ticks at which it begins and ends.
// - A Beat is a beat's two strides. It's needed only while triplets are kept even.
// - A pin is a tick of the opened file at which a triplet's note starts, or ends within its beat.
//   A Beat puts its pins at their even places, and fits its other ticks around them.
// - A Span is what the claims have in place of a Beat, so that they share no code with it.
import ../rules/bar { ticks_per_step }
import ../rules/groove { Groove }
import ./midi { Division }
import ./timing_rules { exact_grain }

pub const grains_per_tick = 2 * ticks_per_step

// Where a step of a song falls, in the groove's ticks. Beat 1's lean is taken off, so that the bar
// lines stay put.
pub fn moment_in_song(groove: Groove, step: Int) -> Int {
  claim result == step * 1000 + groove.leans[step.floor_mod(8)] - groove.leans[0]

  groove.moment(step) - groove.lean(0)
}

// The grain of a tick that's in `step`, if that step and the next fall at `from` and `to`.
pub fn grain_in_step(tick: Size, division: Division, step: Int, from: Int, to: Int) -> Int {
  from * division + (2 * tick - step * division) * (to - from)
}

pub fn lilted_grain(groove: Groove, tick: Size, division: Division) -> Int {
  claim result == exact_grain(groove, tick, division)

  step = 2 * tick / division
  grain_in_step(
    tick,
    division,
    step,
    moment_in_song(groove, step),
    moment_in_song(groove, step + 1),
  )
}

// How many of the saved file's ticks there are to one of the opened file's.
pub fn refinement(division: Division) -> Int {
  claim result == if 8 * division <= 32_767 { 8 } else { 1 }

  if Division.of(8 * division) is none { 1 } else { 8 }
}

// It's the nearest of the saved file's ticks, and a half goes up.
pub fn nearest_saved_tick(grain: Int, division: Division) -> Size {
  require grain >= 0

  claim -1000 < 2000 * result - grain * refinement(division) <= 1000

  (grain * refinement(division) + grains_per_tick / 2) / grains_per_tick
}
