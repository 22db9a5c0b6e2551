// Someone can swap the groove while a song plays. So each step of it begins where the last one
// ended, and only its own end is taken from the groove. Its notes keep their share of the way.
import ../rules/bar { steps_per_bar }
import ../rules/groove { Groove, least_gap }
import ./lilt { grain_in_step, moment_in_song }
import ./midi { Division }

// A step, and the groove's ticks at which it begins and ends.
pub type Stride { pub readonly step: Int, pub readonly from: Int, pub readonly to: Int }
  // However the groove changes, a step has at least 15% of its length, and no bar line moves.
  claim @to - @from >= 150
  claim if @step.floor_mod(8) == 0 { @from == @step * 1000 }
  claim if @step.floor_mod(8) == 7 { @to == (@step + 1) * 1000 }
  // It leaves that much room for each step that's left in its bar.
  claim @to + 150 * (7 - @step.floor_mod(8)) <= (@step.floor_div(8) + 1) * 8000

// The first step of a bar.
pub fn Stride.new(groove: Groove, bar: Int) -> Stride {
  claim result.step == 8 * bar and result.is_on(groove)

  Stride.at(groove, bar * steps_per_bar)
}

// Any step, just where the groove puts it.
pub fn Stride.at(groove: Groove, step: Int) -> Stride {
  claim result.step == step and result.is_on(groove)

  Stride { step, from: moment_in_song(groove, step), to: moment_in_song(groove, step + 1) }
}

pub fn Stride.next(self, groove: Groove) -> Stride {
  claim result.step == @step + 1 and result.from == @to
  claim if @is_on(groove) { result.is_on(groove) }

  // It ends where the groove says, unless that would crowd it.
  claim result.to == groove_puts(groove, @step + 2)
    or groove_puts(groove, @step + 2) < result.to == result.from + 150

  Stride { step: @step + 1, from: @to, to: max(moment_in_song(groove, @step + 2), @to + least_gap) }
}

pub spec fn Stride.is_on(self, groove: Groove) -> Bool {
  @from == groove_puts(groove, @step) and @to == groove_puts(groove, @step + 1)
}

spec fn groove_puts(groove: Groove, step: Int) -> Int {
  step * 1000 + groove.leans[step.floor_mod(8)] - groove.leans[0]
}

// A step takes in the tick at its very end, so that the last one finishes the song.
pub fn Stride.reaches(self, tick: Size, division: Division) -> Bool {
  2 * tick <= (@step + 1) * division
}

pub fn Stride.grain_of(self, tick: Size, division: Division) -> Int {
  grain_in_step(tick, division, @step, @from, @to)
}
