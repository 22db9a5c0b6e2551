// What has to be true of a take's verdicts. It's only for claims, and calls none of the code that
// it judges, so it spells out that a take has 32 steps and a bar has 8.
import ./average { middle }
import ./matching { Verdict }
import ./takes { Pace }

// Each tap is within half a step of its step, and is only matched to one of the take's steps.
pub spec fn has_nearest_steps(verdicts: [Verdict], times: [Int], pace: Pace) -> Bool {
  verdicts.size == times.size and every i, verdict in verdicts {
    2 * (times[i] - verdict.step * pace.step_ms).abs() <= pace.step_ms
      and (0 <= verdict.step < 32 or verdict.rejection is not none)
  }
}

pub spec fn has_no_shared_step(verdicts: [Verdict]) -> Bool {
  every i, one in verdicts {
    every j, other in verdicts {
      if i != j and one.rejection is none and other.rejection is none { one.step != other.step }
    }
  }
}

// A tap is only rejected for a reason that's true of it. A matched tap is close to where its step
// usually falls, and another bar has a good tap there too.
pub spec fn has_true_reasons(verdicts: [Verdict], times: [Int], pace: Pace) -> Bool {
  are_reasons_true(verdicts, times.map(time => miss(time, times, pace)), pace)
}

spec fn are_reasons_true(verdicts: [Verdict], misses: [Int], pace: Pace) -> Bool {
  verdicts.size == misses.size and every i, verdict in verdicts {
    is_inside = 0 <= verdict.step < 32
    is_steady = is_inside and 5 * misses[i] <= pace.step_ms
    match verdict.rejection {
      some(:too_soon) => verdict.step < 0
      some(:too_late) => verdict.step >= 32
      some(:stumble) => is_inside and not is_steady
      some(:double) => is_steady and is_beaten(verdict.step, misses[i], verdicts, misses)
      some(:one_off) => is_steady and not is_repeated(verdict.step, verdicts)
      none => is_steady and is_repeated(verdict.step, verdicts)
    }
  }
}

// Whether this is the best good tap on its step.
pub spec fn holds_its_step(verdict: Verdict) -> Bool {
  verdict.rejection is none or verdict.rejection == :one_off
}

pub spec fn is_beaten(step: Int, missed_by: Int, verdicts: [Verdict], misses: [Int]) -> Bool {
  verdicts.size == misses.size and any i, other in verdicts {
    other.step == step and holds_its_step(other) and misses[i] <= missed_by
  }
}

pub spec fn is_repeated(step: Int, verdicts: [Verdict]) -> Bool {
  any other in verdicts {
    other.step != step and other.step.floor_mod(8) == step.floor_mod(8) and holds_its_step(other)
  }
}

// How many milliseconds a tap is from where its step usually falls.
pub spec fn miss(time: Int, times: [Int], pace: Pace) -> Int {
  usual = middle(offsets_at(step_near(time, pace).floor_mod(8), times, pace)) else 0
  (offset_of(time, pace) - usual).abs()
}

pub spec fn offsets_at(place: Int, times: [Int], pace: Pace) -> [Int] {
  times
    .filter(time => 0 <= step_near(time, pace) < 32 and step_near(time, pace).floor_mod(8) == place)
    .map(time => offset_of(time, pace))
}

pub spec fn offset_of(time: Int, pace: Pace) -> Int { time - step_near(time, pace) * pace.step_ms }

pub spec fn step_near(time: Int, pace: Pace) -> Int {
  (time + pace.step_ms / 2).floor_div(pace.step_ms)
}
