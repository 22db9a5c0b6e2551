// A groove keeps its own steps in order, but someone can swap it for another in the middle of a
// bar. The playhead keeps them in order through that too.
import ./bar { ticks_per_step }
import ./groove { Groove, least_gap }

// `step` was the last to be played, and `tick` is when. A new playhead stands on the step before
// the first.
pub type Playhead { pub readonly step: Int, pub readonly tick: Int }
  // No series of changes can make it drift from the beat.
  claim (@step - 1) * ticks_per_step <= @tick <= (@step + 1) * ticks_per_step

pub fn Playhead.new(groove: Groove) -> Playhead {
  claim result.step == -1 and result.tick == groove.moment(-1)

  Playhead { step: -1, tick: groove.moment(-1) }
}

// Moves on by one step, and returns how many ticks after the last one it's to be played.
pub fn Playhead.advance(edit self, groove: Groove) -> Int {
  claim @step == old @step + 1
  claim result == @tick - old @tick and result >= least_gap

  // While the groove stays the same, each step is exactly where the groove puts it.
  claim if old @tick == groove.moment(old @step) { @tick == groove.moment(@step) }

  last_tick = @tick
  @step += 1
  @tick = max(groove.moment(@step), last_tick + least_gap)
  @tick - last_tick
}
