// Matches each tap to a step, or says why it can't be used.
import ./average { median, middle }
import ./bar { Place, place_of, steps_per_bar }
import ./pulse { nearest_step }
import ./takes { Pace, bars_per_take, steps_per_take }
import ./verdict_rules {
  has_nearest_steps, has_no_shared_step, has_true_reasons, holds_its_step, is_beaten, is_repeated,
  miss, offset_of, offsets_at, step_near,
}

// A lean is only a habit if it's there in this many bars.
const least_repeats = 2

pub table Rejection | explanation: Str {
  too_soon          | "too soon"
  too_late          | "past the end"
  stumble           | "a stumble"
  double            | "a second tap"
  one_off           | "a one-off, not a habit"
}

// What became of a tap. `step` is the nearest one, and the tap is matched to it unless it's
// rejected.
pub data Verdict { step: Int, rejection: Rejection? = none }

pub fn Verdict.is_matched(self) -> Bool { @rejection is none }

// A tap's nearest step, and how many milliseconds after that step it came.
data Landing { step: Int, offset: Int }

// `times` are in milliseconds by the take's own pulse.
pub fn match_taps(times: [Int], pace: Pace) -> List<Verdict> {
  // No tap goes missing, and none gets two verdicts.
  claim result.size == times.size

  claim has_nearest_steps(result, times, pace)
  claim has_no_shared_step(result)
  claim has_true_reasons(result, times, pace)

  landings = times.map(time => land(time, pace))
  usual = List.filled_by(steps_per_bar, place => usual_offset(landings, place))
  chosen = List.filled_by(steps_per_take, step => best_tap(landings, step, usual, pace))
  verdicts = List.filled_by(times.size, i => Verdict {
    step: landings[i].step,
    rejection: rejection_of(i, landings[i], usual, chosen, pace),
  })

  // The rest is the proof of the reasons. First, a stumble is measured as verdict_rules.stet says.
  spec misses = times.map(time => miss(time, times, pace))
  prove every i, landing in landings {
    landing.step == step_near(times[i], pace) and landing.offset == offset_of(times[i], pace)
  }

  prove every place: Place {
    offsets_in(landings, place) == offsets_at(place, times, pace)
  } by {
    same_offsets(landings, times, place, pace)
  }

  prove every place: Place {
    usual[place] == (middle(offsets_at(place, times, pace)) else 0)
  }

  prove every i, landing in landings { misses[i] == distance_from_usual(landing, usual) }

  // Then `chosen` has the tap that beat each second tap, and tells which steps are repeated.
  prove lists_the_holders(chosen, verdicts)
  prove every i, verdict in verdicts {
    if verdict.rejection == :double { is_beaten(verdict.step, misses[i], verdicts, misses) }
  }

  prove every step in 0..steps_per_take {
    if chosen[step] is not none {
      is_repeated(step, verdicts) == (bars_tapped(chosen, step % 8) >= 2)
    }
  } by {
    repeats_are_counted(chosen, verdicts, step)
  }

  verdicts
}

fn land(time: Int, pace: Pace) -> Landing {
  step = nearest_step(time, pace.step_ms)
  Landing { step, offset: time - step * pace.step_ms }
}

// A median isn't dragged about by the very stumbles that it's used to find.
fn usual_offset(landings: [Landing], place: Place) -> Int {
  claim result == (middle(offsets_in(landings, place)) else 0)

  here = landings.filter(it => 0 <= it.step < steps_per_take and place_of(it.step) == place)
  median(here.map(it => it.offset)) else 0
}

spec fn offsets_in(landings: [Landing], place: Place) -> [Int] {
  landings
    .filter(it => 0 <= it.step < steps_per_take and place_of(it.step) == place)
    .map(it => it.offset)
}

proof fn same_offsets(landings: [Landing], times: [Int], place: Place, pace: Pace) {
  require landings.size == times.size
  require every i, landing in landings {
    landing.step == step_near(times[i], pace) and landing.offset == offset_of(times[i], pace)
  }

  claim offsets_in(landings, place) == offsets_at(place, times, pace)

  if times.size > 0 {
    same_offsets(landings[..times.size - 1], times[..times.size - 1], place, pace)
  }
}

fn distance_from_usual(landing: Landing, usual: [Int]) -> Int {
  (landing.offset - usual[place_of(landing.step)]).abs()
}

// A fifth of a step is 50 to 100 ms, which is two or three times as much as a steady hand wanders.
fn is_stumble(landing: Landing, usual: [Int], pace: Pace) -> Bool {
  distance_from_usual(landing, usual) > pace.step_ms / 5
}

// Which of the taps on this step is most like the other bars', unless they're all stumbles.
fn best_tap(landings: [Landing], step: Int, usual: [Int], pace: Pace) -> Int? {
  claim if result is some(best) {
    0 <= best < landings.size
      and landings[best].step == step
      and not is_stumble(landings[best], usual, pace)
  }

  claim every landing in landings {
    if landing.step == step and not is_stumble(landing, usual, pace) {
      result is some(best)
        and distance_from_usual(landings[best], usual) <= distance_from_usual(landing, usual)
    }
  }

  List
    .filled_by(landings.size, i => i)
    .filter(i => landings[i].step == step and not is_stumble(landings[i], usual, pace))
    .min_by(i => distance_from_usual(landings[i], usual))
}

fn rejection_of(
  tap: Int,
  landing: Landing,
  usual: [Int],
  chosen: [Int?],
  pace: Pace,
) -> Rejection? {
  if landing.step < 0 { return :too_soon }
  if landing.step >= steps_per_take { return :too_late }
  if is_stumble(landing, usual, pace) { return :stumble }
  if chosen[landing.step] != some(tap) { return :double }
  if repeats(chosen, place_of(landing.step)) < least_repeats { return :one_off }
  none
}

// How many bars have a good tap at this place.
fn repeats(chosen: [Int?], place: Place) -> Int {
  require chosen.size == steps_per_take

  claim result == bars_tapped(chosen, place)

  List
    .filled_by(bars_per_take, bar => chosen[bar * steps_per_bar + place])
    .count(it => it is not none)
}

spec fn bars_tapped(chosen: [Int?], place: Int) -> Int {
  require chosen.size == 32 and 0 <= place < 8

  [0, 8, 16, 24].count(start => chosen[start + place] is not none)
}

spec fn lists_the_holders(chosen: [Int?], verdicts: [Verdict]) -> Bool {
  chosen.size == 32
    and every step, best in chosen {
      if best is some(i) {
        0 <= i < verdicts.size and verdicts[i].step == step and holds_its_step(verdicts[i])
      }
    }
    and every i, verdict in verdicts {
      if holds_its_step(verdict) { 0 <= verdict.step < 32 and chosen[verdict.step] == i }
    }
}

proof fn repeats_are_counted(chosen: [Int?], verdicts: [Verdict], step: Int) {
  require lists_the_holders(chosen, verdicts) and 0 <= step < 32 and chosen[step] is not none

  claim is_repeated(step, verdicts) == (bars_tapped(chosen, step % 8) >= 2)
}
