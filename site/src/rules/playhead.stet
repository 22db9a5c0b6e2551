// A groove keeps its own steps in order, but someone can swap it for another in the middle of a
// bar. The playhead keeps them in order through that too.
import ./bar { ticks_per_step }
import ./groove { Groove, least_gap }

// `step` was the last to be played, and `tick` is when. A new playhead stands on the step before
// the first.
pub type Playhead { pub readonly step: Int, pub readonly tick: Int }
  // No series of changes can make it drift from the beat.
  claim (@step - 1) * ticks_per_step <= @tick <= (@step + 1) * ticks_per_step

pub fn Playhead.new(groove: Groove) -> Playhead {
  claim result.step == -1 and result.tick == groove.moment(-1)

  Playhead { step: -1, tick: groove.moment(-1) }
}

// Moves on by one step, and returns how many ticks after the last one it's to be played.
pub fn Playhead.advance(edit self, groove: Groove) -> Int {
  claim @step == old @step + 1
  claim result == @tick - old @tick and 100 * result >= 15 * ticks_per_step

  // A step is never ahead of the groove, and is only held back to leave room after the last.
  claim @tick >= groove.moment(@step)
  claim @tick == groove.moment(@step) or 100 * result == 15 * ticks_per_step

  // While the groove stays the same, each step is exactly where the groove puts it.
  claim if old @tick == groove.moment(old @step) { @tick == groove.moment(@step) }

  last_tick = @tick
  @step += 1
  @tick = max(groove.moment(@step), last_tick + least_gap)
  @tick - last_tick
}

// Whatever was played before, the third step of a new groove is exactly on it. The rest then are
// too, by the last claim of `advance`.
pub proof fn a_change_is_over_within_three_steps(playhead: Playhead, groove: Groove) {
  claim if three_steps_on(playhead, groove) returns later {
    later.step == playhead.step + 3 and later.tick == groove.moment(later.step)
  }
}

fn three_steps_on(playhead: Playhead, groove: Groove) -> Playhead {
  var later = copy playhead
  for _ in 0..3 { _ = later.advance(groove) }
  later
}
