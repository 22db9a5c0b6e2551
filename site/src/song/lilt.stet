// Where a groove puts each moment of a song.
//
// The answers are exact, because they're in grains, of which there are 2,000 to a tick of the file.
// So one of the groove's ticks has as many grains as the file has ticks to a quarter note.
import ../rules/bar { ticks_per_step }
import ../rules/groove { Groove }
import ./midi { Division }

pub const grains_per_tick = 2 * ticks_per_step

// Where a step of a song falls, in the groove's ticks.
pub fn pinned_moment(groove: Groove, step: Int) -> Int {
  claim result == step * 1000 + groove.leans[step.floor_mod(8)] - groove.leans[0]

  groove.moment(step) - groove.lean(0)
}

// The grain of a tick that's in `step`, if that step and the next fall at `from` and `to`.
pub fn grain_in_step(tick: Size, division: Division, step: Int, from: Int, to: Int) -> Int {
  from * division + (2 * tick - step * division) * (to - from)
}

pub fn lilted_grain(groove: Groove, tick: Size, division: Division) -> Int {
  step = 2 * tick / division
  grain_in_step(tick, division, step, pinned_moment(groove, step), pinned_moment(groove, step + 1))
}

// How many of the saved file's ticks there are to one of the opened file's.
pub fn refinement(division: Division) -> Int {
  if Division.of(8 * division) is none { 1 } else { 8 }
}

// The saved file's tick for one of the opened file's.
pub fn lilted_tick(groove: Groove, tick: Size, division: Division) -> Size {
  grains = lilted_grain(groove, tick, division) * refinement(division)
  (grains + grains_per_tick / 2) / grains_per_tick
}
