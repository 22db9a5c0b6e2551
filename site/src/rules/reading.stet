// Reads a take: which taps count, how late the person is overall, and how they lean besides.
import ./average { mean, median }
import ./bar { Place, is_beat, place_of, steps_per_bar, ticks_per_step }
import ./feel { Feel, Lean }
import ./habit_rules {
  MatchedTap, delay_of, habit_of, habits_from, is_feel_of, lates_at, listed, matched_taps,
  only_the_delay_moves,
}
import ./matching { Verdict, match_taps }
import ./pulse { has_room_for, pulse_absorbs_a_delay, pulse_of, steadied }
import ./takes { Pace, Take, is_delayed }
import ./verdict_rules { has_nearest_steps, has_no_shared_step, has_true_reasons, step_near }

// Fewer matched taps than this are too little to go on.
pub const least_matched = 8

// There's a verdict for each tap, in the take's order. `delay` is the steady delay, in
// milliseconds.
pub data Reading { verdicts: List<Verdict>, delay: Int, feel: Feel? }

pub fn Reading.matched_count(self) -> Int { @verdicts.count(it => it.is_matched()) }

pub fn read_take(tapped: Take) -> Reading {
  claim result.verdicts.size == tapped.taps.size
  claim has_nearest_steps(result.verdicts, by_own_pulse(tapped), tapped.pace)
  claim every i, verdict in result.verdicts {
    verdict.step == step_near(tapped.taps[i] - pulse_of(tapped), tapped.pace)
  }

  claim has_no_shared_step(result.verdicts)
  claim has_true_reasons(result.verdicts, by_own_pulse(tapped), tapped.pace)
  claim (result.feel is none) == (result.verdicts.count(it => it.rejection is none) < 8)

  // The delay and the feel are those of the matched taps alone, timed by the click.
  spec matched = matched_taps(tapped.taps, result.verdicts, tapped.pace)
  claim if delay_of(matched) is some(delay) { result.delay == delay }
  claim if result.feel is some(feel) { is_feel_of(feel, matched, tapped.pace) }

  (pulse, times) = (pulse_of(tapped), steadied(tapped))
  by_pulse = read_times(times, tapped.pace)
  proof only_the_delay_moves(times, tapped.taps, pulse, by_pulse.verdicts, tapped.pace)
  Reading { ..by_pulse, delay: pulse + by_pulse.delay }
}

spec fn by_own_pulse(tapped: Take) -> [Int] {
  pulse = pulse_of(tapped)
  tapped.taps.map(tap => tap - pulse)
}

// The delay all goes to the steady delay, and nothing else about the reading changes.
pub proof fn a_delay_leaves_the_feel_unchanged(original: Take, later: Take, delay: i16) {
  require is_delayed(later, original, delay) and has_room_for(original, delay)

  claim if read_take(original) returns before and read_take(later) returns after {
    after.feel == before.feel
      and after.verdicts == before.verdicts
      and (original.taps.is_empty() or after.delay == before.delay + delay)
  }

  pulse_absorbs_a_delay(original, later, delay)
}

// The other readings give every tap to the step before its first one, or to the step after.
pub proof fn a_shift_moves_every_tap_one_step(tapped: Take) {
  claim if read_take(tapped.with_shift(:unshifted)) returns first
      and read_take(tapped.with_shift(:step_before)) returns before
      and read_take(tapped.with_shift(:step_after)) returns after {
    every i, verdict in first.verdicts {
      before.verdicts[i].step == verdict.step - 1 and after.verdicts[i].step == verdict.step + 1
    }
  }

  pulse = pulse_of(tapped.with_shift(:unshifted))
  prove pulse_of(tapped.with_shift(:step_before)) == pulse + tapped.pace.step_ms
  prove pulse_of(tapped.with_shift(:step_after)) == pulse - tapped.pace.step_ms
  prove every tap in tapped.taps {
    step = step_near(tap - pulse, tapped.pace)
    step_near(tap - (pulse + tapped.pace.step_ms), tapped.pace) == step - 1
      and step_near(tap - (pulse - tapped.pace.step_ms), tapped.pace) == step + 1
  }
}

// Two takes with the same matched taps have the same feel, whatever else was tapped in either.
pub proof fn rejected_taps_leave_no_trace(one: Take, other: Take) {
  require one.pace == other.pace

  claim if read_take(one) returns first and read_take(other) returns second {
    are_alike = matched_taps(one.taps, first.verdicts, one.pace)
      == matched_taps(other.taps, second.verdicts, one.pace)
    if are_alike { first.feel == second.feel }
  }
}

fn read_times(times: [Int], pace: Pace) -> Reading {
  spec matched = matched_taps(times, result.verdicts, pace)
  claim result.delay == (delay_of(matched) else 0)
  claim if result.feel is some(feel) { is_feel_of(feel, matched, pace) }

  verdicts = match_taps(times, pace)
  habits = List.filled_by(steps_per_bar, place => habit_at(place, times, verdicts, pace))
  proof habits_are_listed(habits, matched_taps(times, verdicts, pace))
  delay = steady_delay(habits)
  is_enough = verdicts.count(it => it.is_matched()) >= least_matched
  Reading { verdicts, delay, feel: if is_enough { feel_of(habits, delay, pace) } else { none } }
}

// How many milliseconds late the matched taps at this place are, on average.
fn habit_at(place: Place, times: [Int], verdicts: [Verdict], pace: Pace) -> Int? {
  require verdicts.size == times.size

  claim result == habit_of(place, matched_taps(times, verdicts, pace))

  var offsets = List<Int>()
  for i, verdict in verdicts {
    invariant offsets == lates_at(place, matched_taps(times[..i], verdicts[..i], pace))

    if verdict.is_matched() and place_of(verdict.step) == place {
      offsets.push(times[i] - verdict.step * pace.step_ms)
    }
  }

  mean(offsets)
}

// The delay is taken from the beats if any were tapped. Otherwise half of a swing would be mistaken
// for delay, and the beats would seem to be early.
fn steady_delay(habits: [Int?]) -> Int {
  median(habits_like(0, habits)) else median(habits_like(1, habits)) else 0
}

// The habits on all the beats if `place` is a beat, and otherwise on all the "&"s.
fn habits_like(place: Place, habits: [Int?]) -> List<Int> {
  require habits.size == steps_per_bar

  claim result == like(place % 2, habits)

  List
    .filled_by(steps_per_bar, other => other)
    .filter(other => is_beat(other) == is_beat(place))
    .filter_map(other => habits[other])
}

// A step that wasn't tapped leans as the others of its kind do. If none of those were tapped
// either, it doesn't lean.
fn feel_of(habits: [Int?], delay: Int, pace: Pace) -> Feel {
  leans = List.filled_by(steps_per_bar, place => {
    habit = habits[place] else mean(habits_like(place, habits)) else delay
    Lean((habit - delay) * ticks_per_step / pace.step_ms)
  })

  Feel { leans }
}

// `habits_from`, for a list of habits that has been worked out already.
spec fn like(first: Int, habits: [Int?]) -> [Int] {
  require habits.size == 8 and 0 <= first <= 1

  listed(habits[first])
    + listed(habits[first + 2])
    + listed(habits[first + 4])
    + listed(habits[first + 6])
}

proof fn habits_are_listed(habits: [Int?], matched: [MatchedTap]) {
  require habits.size == 8 and every place in 0..8 { habits[place] == habit_of(place, matched) }

  claim like(0, habits) == habits_from(0, matched) and like(1, habits) == habits_from(1, matched)
}
