// A feel is someone's habit of leaning early or late on each step of a bar.
import ./bar { steps_per_bar, ticks_per_step }

// How many ticks late a step is. An early step has a negative lean.
pub type Lean = Int where -ticks_per_step <= it <= ticks_per_step

// How much of a blend comes from its second feel, as a percentage.
pub type Share = Int where 0 <= it <= 100

pub data Feel { leans: List<Lean> } where leans.size == steps_per_bar

pub const stiff = Feel { leans: [0, 0, 0, 0, 0, 0, 0, 0] }

pub fn blend(first: Feel, second: Feel, share: Share) -> Feel {
  claim if share == 0 { result == first }
  claim if share == 100 { result == second }

  // Each lean is the weighted average, to within a tick.
  claim every place, lean in result.leans {
    (lean * 100 - first.leans[place] * (100 - share) - second.leans[place] * share).abs() < 100
  }

  // A blend never leans further than either person does.
  claim every place in 0..steps_per_bar {
    is_between(result.leans[place], first.leans[place], second.leans[place])
  }

  Feel { leans: List.filled_by(steps_per_bar, at => mix(first.leans[at], second.leans[at], share)) }
}

fn mix(from: Lean, to: Lean, share: Share) -> Lean {
  claim is_between(result, from, to)

  from + (to - from) * share / 100
}

spec fn is_between(lean: Int, one: Int, other: Int) -> Bool {
  min(one, other) <= lean <= max(one, other)
}

test "a blend is a weighted average" {
  swung = Feel { leans: [0, 300, 0, 300, 0, 300, 0, 300] }
  pushed = Feel { leans: [0, -100, 40, -100, 0, 0, -80, 300] }
  expect blend(swung, pushed, 25).leans == [0, 200, 10, 200, 0, 225, -20, 300]
}
