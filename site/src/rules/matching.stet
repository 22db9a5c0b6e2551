// Matches each tap to a step, or says why it can't be used.
import ./average { median }
import ./bar { Place, place_of, steps_per_bar }
import ./pulse { nearest_step }
import ./takes { Pace, bars_per_take, steps_per_take }

// A lean is only a habit if it's there in this many bars.
const least_repeats = 2

pub table Rejection | explanation: Str {
  too_soon          | "too soon"
  too_late          | "past the end"
  stumble           | "a stumble"
  double            | "a second tap"
  one_off           | "a one-off, not a habit"
}

// What became of a tap. `step` is the nearest one, and the tap is matched to it unless it's
// rejected.
pub data Verdict { step: Int, rejection: Rejection? = none }

pub fn Verdict.is_matched(self) -> Bool { @rejection is none }

// A tap's nearest step, and how many milliseconds after that step it came.
data Landing { step: Int, offset: Int }

// `times` are in milliseconds by the take's own pulse.
pub fn match_taps(times: [Int], pace: Pace) -> List<Verdict> {
  // No tap goes missing, and none gets two verdicts.
  claim result.size == times.size

  // A tap is only matched to one of the take's steps, and is within half a step of it.
  claim every i, verdict in result {
    if verdict.is_matched() {
      0 <= verdict.step < steps_per_take
        and 2 * (times[i] - verdict.step * pace.step_ms).abs() <= pace.step_ms
    }
  }

  claim has_no_shared_step(result)

  landings = times.map(time => land(time, pace))
  usual = List.filled_by(steps_per_bar, place => usual_offset(landings, place))
  chosen = List.filled_by(steps_per_take, step => best_tap(landings, step, usual, pace))
  List.filled_by(times.size, i => Verdict {
    step: landings[i].step,
    rejection: rejection_of(i, landings[i], usual, chosen, pace),
  })
}

pub spec fn has_no_shared_step(verdicts: [Verdict]) -> Bool {
  every i, one in verdicts {
    every j, other in verdicts {
      if i != j and one.is_matched() and other.is_matched() { one.step != other.step }
    }
  }
}

fn land(time: Int, pace: Pace) -> Landing {
  step = nearest_step(time, pace.step_ms)
  Landing { step, offset: time - step * pace.step_ms }
}

// A median isn't dragged about by the very stumbles that it's used to find.
fn usual_offset(landings: [Landing], place: Place) -> Int {
  here = landings.filter(it => 0 <= it.step < steps_per_take and place_of(it.step) == place)
  median(here.map(it => it.offset)) else 0
}

fn distance_from_usual(landing: Landing, usual: [Int]) -> Int {
  (landing.offset - usual[place_of(landing.step)]).abs()
}

// A fifth of a step is 50 to 100 ms, which is two or three times as much as a steady hand wanders.
fn is_stumble(landing: Landing, usual: [Int], pace: Pace) -> Bool {
  distance_from_usual(landing, usual) > pace.step_ms / 5
}

// Which of the taps on this step is most like the other bars', unless they're all stumbles.
fn best_tap(landings: [Landing], step: Int, usual: [Int], pace: Pace) -> Int? {
  List
    .filled_by(landings.size, i => i)
    .filter(i => landings[i].step == step and not is_stumble(landings[i], usual, pace))
    .min_by(i => distance_from_usual(landings[i], usual))
}

fn rejection_of(
  tap: Int,
  landing: Landing,
  usual: [Int],
  chosen: [Int?],
  pace: Pace,
) -> Rejection? {
  if landing.step < 0 { return :too_soon }
  if landing.step >= steps_per_take { return :too_late }
  if is_stumble(landing, usual, pace) { return :stumble }
  if chosen[landing.step] != some(tap) { return :double }
  if repeats(chosen, place_of(landing.step)) < least_repeats { return :one_off }
  none
}

// How many bars have a good tap at this place.
fn repeats(chosen: [Int?], place: Place) -> Int {
  List
    .filled_by(bars_per_take, bar => chosen[bar * steps_per_bar + place])
    .count(it => it is not none)
}
