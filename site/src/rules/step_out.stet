// Notices a take that may be a step out. The taps can't settle that, so it's only a suggestion.
import ./reading { read_take }
import ./takes { Shift, Take }

// Another reading that matches more taps than the first, if there is one.
pub fn better_shift(tapped: Take) -> Shift? {
  spec before = matched_in(tapped, :step_before)
  spec first = matched_in(tapped, :unshifted)
  spec after = matched_in(tapped, :step_after)
  claim (result is none) == (before <= first and after <= first)
  claim (result == :step_before) == (before > first and before >= after)
  claim (result == :step_after) == (after > first and after > before)

  // Someone who takes the offer never has fewer taps matched than any reading would give them.
  claim every shift: Shift {
    matched_in(tapped, shift) <= matched_in(tapped, result else :unshifted)
  }

  var best = Shift.unshifted
  for shift in [Shift.step_before, :step_after] {
    if matched_count(tapped, shift) > matched_count(tapped, best) { best = shift }
  }

  if best == :unshifted { none } else { best }
}

fn matched_count(tapped: Take, shift: Shift) -> Int {
  read_take(tapped.with_shift(shift)).matched_count()
}

spec fn matched_in(tapped: Take, shift: Shift) -> Int {
  read_take(Take { ..tapped, shift }).verdicts.count(it => it.rejection is none)
}
