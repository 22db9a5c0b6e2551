// Where a groove puts each moment of a song.
//
// The answers are exact, because they're in grains, of which there are 2,000 to a tick of the file.
// So one of the groove's ticks has as many grains as the file has ticks to a quarter note.
import ../rules/bar { ticks_per_step }
import ../rules/groove { Groove }
import ./midi { Division }
import ./timing_rules { exact_grain }

pub const grains_per_tick = 2 * ticks_per_step

// Where a step of a song falls, in the groove's ticks.
pub fn pinned_moment(groove: Groove, step: Int) -> Int {
  claim result == step * 1000 + groove.leans[step.floor_mod(8)] - groove.leans[0]

  groove.moment(step) - groove.lean(0)
}

// The grain of a tick that's in `step`, if that step and the next fall at `from` and `to`.
pub fn grain_in_step(tick: Size, division: Division, step: Int, from: Int, to: Int) -> Int {
  from * division + (2 * tick - step * division) * (to - from)
}

pub fn lilted_grain(groove: Groove, tick: Size, division: Division) -> Int {
  claim result == exact_grain(groove, tick, division)

  step = 2 * tick / division
  grain_in_step(tick, division, step, pinned_moment(groove, step), pinned_moment(groove, step + 1))
}

// How many of the saved file's ticks there are to one of the opened file's.
pub fn refinement(division: Division) -> Int {
  claim result == if 8 * division <= 32_767 { 8 } else { 1 }

  if Division.of(8 * division) is none { 1 } else { 8 }
}

// It's the nearest of the saved file's ticks, and a half goes up.
pub fn nearest_tick(grain: Int, division: Division) -> Size {
  require grain >= 0

  claim -1000 < 2000 * result - grain * refinement(division) <= 1000

  (grain * refinement(division) + grains_per_tick / 2) / grains_per_tick
}
