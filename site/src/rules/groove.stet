// A groove is a feel that has been made ready to play, at the strength that was asked for or as
// near to that as is safe. All that the page plays is timed by one.
import ./bar { place_of, steps_per_bar, ticks_per_bar, ticks_per_step }
import ./feel { Feel }

// Two steps that were any closer than this many ticks would be heard as one.
pub const least_gap = 150

// How strongly a feel is applied, as a percentage. At 100 it's just as it was tapped.
pub const most_strength = 250
pub type Strength = Int where 0 <= it <= most_strength

pub type Groove { pub readonly leans: List<Int>, pub readonly strength: Strength }
  claim keeps_order(@leans)

// Whether each step stays within a step of its place, and well ahead of the next. The last step of
// a bar is followed by the first of the next bar.
fn keeps_order(leans: [Int]) -> Bool {
  leans.size == steps_per_bar
    and leans.all(lean => -ticks_per_step <= lean <= ticks_per_step)
    and every place in 0..steps_per_bar {
      ticks_per_step + leans[(place + 1) % steps_per_bar] - leans[place] >= least_gap
    }
}

fn scaled(feel: Feel, strength: Strength) -> List<Int> {
  feel.leans.map(lean => lean * strength / 100)
}

// If the feel would make two steps collide, then all of it is eased off, so that it keeps its
// shape.
pub fn Groove.new(feel: Feel, wanted: Strength) -> Groove {
  claim result.strength <= wanted
  claim every place, lean in feel.leans { result.leans[place] == lean * result.strength / 100 }

  // It's eased off no more than it has to be.
  claim every stronger: Strength {
    if result.strength < stronger <= wanted { is_too_strong(feel, stronger) }
  }

  var strength = wanted
  while strength > 0 and not keeps_order(scaled(feel, strength)) { strength -= 1 }
  Groove { leans: scaled(feel, strength), strength }
}

// Whether a step would lean by more than a whole step, or come within 15% of a step of the next.
spec fn is_too_strong(feel: Feel, strength: Int) -> Bool {
  any place in 0..8 {
    lean = feel.leans[place] * strength / 100
    next_lean = feel.leans[(place + 1) % 8] * strength / 100
    lean.abs() > 1000 or 1000 + next_lean - lean < 150
  }
}

pub fn Groove.lean(self, step: Int) -> Int { @leans[place_of(step)] }

// The tick at which a step is played.
pub fn Groove.moment(self, step: Int) -> Int {
  // Every bar has the feel, however long the dance goes on.
  claim result == step * 1000 + @leans[step.floor_mod(8)]

  step * ticks_per_step + @lean(step)
}

pub proof fn notes_are_never_reordered(groove: Groove, earlier: i32, later: i32) {
  require earlier < later

  // This doesn't use `least_gap`, so that a change to that can't loosen it.
  claim 100 * (groove.moment(later) - groove.moment(earlier)) >= 15 * ticks_per_step
}

pub proof fn bars_keep_their_length(groove: Groove, step: i32) {
  claim groove.moment(step + steps_per_bar) - groove.moment(step) == ticks_per_bar
}
