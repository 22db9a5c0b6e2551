// Someone can swap the groove while a song plays. So each step of it begins where the last one
// ended, and only its own end is taken from the groove. Its notes keep their share of the way.
import ../rules/bar { steps_per_bar }
import ../rules/groove { Groove, least_gap }
import ./lilt { grain_in_step, pinned_moment }
import ./midi { Division }

// A step, and the groove's ticks at which it begins and ends.
pub type Stride { pub readonly step: Int, pub readonly from: Int, pub readonly to: Int }

// The first step of a bar.
pub fn Stride.new(groove: Groove, bar: Int) -> Stride {
  step = bar * steps_per_bar
  Stride { step, from: pinned_moment(groove, step), to: pinned_moment(groove, step + 1) }
}

pub fn Stride.next(self, groove: Groove) -> Stride {
  Stride { step: @step + 1, from: @to, to: max(pinned_moment(groove, @step + 2), @to + least_gap) }
}

// A step takes in the tick at its very end, so that the last one finishes the song.
pub fn Stride.reaches(self, tick: Size, division: Division) -> Bool {
  2 * tick <= (@step + 1) * division
}

pub fn Stride.grain_of(self, tick: Size, division: Division) -> Int {
  grain_in_step(tick, division, @step, @from, @to)
}
