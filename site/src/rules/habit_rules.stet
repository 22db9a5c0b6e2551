// What a take's steady delay and feel have to be. It's only for claims, and calls none of the code
// that it judges. All of it is worked out from the matched taps, so a rejected tap has no say.
import ./average { average, average_moves, is_moved, middle, middle_moves }
import ./feel { Feel }
import ./matching { Verdict }
import ./takes { Pace }

// A matched tap, which came `late` milliseconds after its step.
pub spec data MatchedTap { step: Int, late: Int }

pub spec fn matched_taps(times: [Int], verdicts: [Verdict], pace: Pace) -> [MatchedTap] {
  claim if times.size == verdicts.size { result.size == verdicts.count(it => it.rejection is none) }

  if times.is_empty() or times.size != verdicts.size { return [] }
  last = times.size - 1
  step = verdicts[last].step
  earlier = matched_taps(times[..last], verdicts[..last], pace)
  if verdicts[last].rejection is not none { return earlier }
  earlier + [MatchedTap { step, late: times[last] - step * pace.step_ms }]
}

pub spec fn lates_at(place: Int, matched: [MatchedTap]) -> [Int] {
  matched.filter(tap => tap.step.floor_mod(8) == place).map(tap => tap.late)
}

// A step's habit is the average of its matched taps.
pub spec fn habit_of(place: Int, matched: [MatchedTap]) -> Int? {
  average(lates_at(place, matched))
}

// The habits on the beats if `first` is 0, and on the "&"s if it's 1.
pub spec fn habits_from(first: Int, matched: [MatchedTap]) -> [Int] {
  listed(habit_of(first, matched))
    + listed(habit_of(first + 2, matched))
    + listed(habit_of(first + 4, matched))
    + listed(habit_of(first + 6, matched))
}

pub spec fn listed(habit: Int?) -> [Int] {
  if habit is some(late) { [late] } else { [] }
}

// The steady delay is the median of the beats' habits, or of the "&"s' if no beat was tapped.
pub spec fn delay_of(matched: [MatchedTap]) -> Int? {
  if habits_from(0, matched).is_empty() {
    middle(habits_from(1, matched))
  } else {
    middle(habits_from(0, matched))
  }
}

// What's left of a habit is its lean. A step that wasn't tapped leans like the others of its kind.
pub spec fn lean_ms(place: Int, matched: [MatchedTap]) -> Int {
  habit = habit_of(place, matched) else average(habits_from(place % 2, matched))
  if habit is some(late) { late - (delay_of(matched) else 0) } else { 0 }
}

// A feel has those leans in thousandths of a step.
pub spec fn is_feel_of(feel: Feel, matched: [MatchedTap], pace: Pace) -> Bool {
  every place, lean in feel.leans { lean == lean_ms(place, matched) * 1000 / pace.step_ms }
}

// The rest of this file proves that it makes no difference where the times are measured from.

pub proof fn only_the_delay_moves(
  times: [Int],
  later: [Int],
  delay: Int,
  verdicts: [Verdict],
  pace: Pace,
) {
  require is_moved(later, times, delay)

  spec before = matched_taps(times, verdicts, pace)
  spec after = matched_taps(later, verdicts, pace)
  claim if delay_of(before) is some(steady) {
    delay_of(after) == steady + delay
  } else {
    delay_of(after) is none
  }

  claim every place in 0..8 { lean_ms(place, after) == lean_ms(place, before) }

  prove every place in 0..8 {
    is_moved(listed(habit_of(place, after)), listed(habit_of(place, before)), delay)
  } by {
    lates_move(place, times, later, delay, verdicts, pace)
    average_moves(lates_at(place, before), lates_at(place, after), delay)
  }

  habits_move(0, before, after, delay)
  habits_move(1, before, after, delay)
}

proof fn habits_move(first: Int, before: [MatchedTap], after: [MatchedTap], delay: Int) {
  require 0 <= first <= 1
  require every place in 0..8 {
    is_moved(listed(habit_of(place, after)), listed(habit_of(place, before)), delay)
  }

  claim is_moved(habits_from(first, after), habits_from(first, before), delay)
  claim is_moved(
    listed(middle(habits_from(first, after))),
    listed(middle(habits_from(first, before))),
    delay,
  )
  claim is_moved(
    listed(average(habits_from(first, after))),
    listed(average(habits_from(first, before))),
    delay,
  )

  middle_moves(habits_from(first, before), habits_from(first, after), delay)
  average_moves(habits_from(first, before), habits_from(first, after), delay)
}

proof fn lates_move(
  place: Int,
  times: [Int],
  later: [Int],
  delay: Int,
  verdicts: [Verdict],
  pace: Pace,
) {
  require is_moved(later, times, delay)

  claim is_moved(
    lates_at(place, matched_taps(later, verdicts, pace)),
    lates_at(place, matched_taps(times, verdicts, pace)),
    delay,
  )

  if times.size > 0 and times.size == verdicts.size {
    last = times.size - 1
    lates_move(place, times[..last], later[..last], delay, verdicts[..last], pace)
  }
}
