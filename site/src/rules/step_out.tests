import ./takes { Tap }

// A tap right on each of these steps.
fn on_steps(steps: [Int]) -> Take {
  Take { pace: :brisk, taps: steps.map(step => Tap(step * 300)) }
}

fn steps_from(first: Int, last: Int) -> List<Int> {
  List.filled_by(last - first + 1, i => first + i)
}

// How many taps are matched by the step before, the first reading and the step after.
fn counts(tapped: Take) -> List<Int> { Shift.all.map(shift => matched_count(tapped, shift)) }

test "a reading is suggested only if it matches more taps than the first" {
  expect better_shift(on_steps(steps_from(1, 32))) == :step_before
  expect better_shift(on_steps(steps_from(-1, 30))) == :step_after
  expect better_shift(on_steps(steps_from(0, 31))) is none
  expect better_shift(on_steps(steps_from(-1, 32))) is none
  expect better_shift(on_steps([])) is none
}

test "if both other readings match as many more, the step before is suggested" {
  tapped = on_steps([-1] + steps_from(1, 30) + [32])
  expect counts(tapped) == [31, 30, 31] and better_shift(tapped) == :step_before
}

test "if both other readings match more, the one that matches most is suggested" {
  // The tap in the count-in makes a habit of step 7, which is otherwise a one-off.
  tapped = on_steps([-1] + steps_from(1, 30).filter(step => step != 15 and step != 23) + [32])
  expect counts(tapped) == [28, 27, 29] and better_shift(tapped) == :step_after
}
