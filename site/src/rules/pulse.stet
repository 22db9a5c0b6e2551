// Finds the pulse of a take: how far its taps, taken all together, sit from the click.
//
// Matching each tap to the nearest step of the click would go wrong for a swung "&" with a little
// delay, which is nearer to the next beat than to its own step. So the taps are matched to their
// own pulse instead. That's found from the gaps between them, which a delay doesn't change.
import ./takes { Pace, Take, is_delayed }

// The pulses that are tried are this many milliseconds apart.
const search_stride = 5

// Nothing can tell a tap that's a whole step late from one that's on time for the next step, so a
// line has to be drawn. Delay and swing both make taps late, so there's more room on that side.
pub fn earliest_pulse(pace: Pace) -> Int { -(pace.step_ms * 3 / 8) }
pub fn latest_pulse(pace: Pace) -> Int { earliest_pulse(pace) + pace.step_ms - 1 }

// How many milliseconds the pulse is behind the click. Taps that are given to the step before are
// a step later than they first seemed.
pub fn pulse_of(tapped: Take) -> Int {
  first_pulse(tapped) - tapped.shift.steps * tapped.pace.step_ms
}

// The pulse of the first reading.
fn first_pulse(tapped: Take) -> Int {
  claim earliest_pulse(tapped.pace) <= result <= latest_pulse(tapped.pace)

  first = tapped.taps.first() else return 0
  earliest = earliest_pulse(tapped.pace)
  on_pulse = first + best_phase(since_first(tapped), tapped.pace.step_ms)
  earliest + (on_pulse - earliest).floor_mod(tapped.pace.step_ms)
}

// The taps, in milliseconds by their own pulse.
pub fn steadied(tapped: Take) -> List<Int> {
  pulse = pulse_of(tapped)
  tapped.taps.map(tap => tap - pulse)
}

pub fn nearest_step(time: Int, step_ms: Int) -> Int {
  require step_ms > 0

  (time + step_ms / 2).floor_div(step_ms)
}

fn since_first(tapped: Take) -> List<Int> {
  first = tapped.taps.first() else return []
  tapped.taps.map(tap => tap - first)
}

// Where to put a grid of steps so that it fits these times best.
fn best_phase(times: [Int], step_ms: Int) -> Int {
  phases = List.filled_by(step_ms / search_stride, i => i * search_stride)
  phases.min_by(phase => misfit(times, phase, step_ms)) else panic("a step is longer than a stride")
}

// Each tap costs the square of its distance from a step. One that has to share its step costs as
// much again as the worst miss, which settles which way a hard swing leans.
fn misfit(times: [Int], phase: Int, step_ms: Int) -> Int {
  var cost = 0, used_steps = Set<Int>()
  for time in times {
    step = nearest_step(time - phase, step_ms)
    cost += (time - phase - step * step_ms).pow(2)
    if used_steps.has(step) { cost += (step_ms / 2).pow(2) }
    used_steps.add(step)
  }

  cost
}

// Whether the taps could all be this much later, and still be taken for the same steps.
pub fn has_room_for(tapped: Take, delay: i16) -> Bool {
  // The first reading's pulse has to stay from 3/8 of a step early to 5/8 late.
  spec eighths = 8 * (first_pulse(tapped) + delay)
  claim result == (-3 * tapped.pace.step_ms <= eighths < 5 * tapped.pace.step_ms)

  earliest_pulse(tapped.pace) <= first_pulse(tapped) + delay <= latest_pulse(tapped.pace)
}

// The least and the most delay that there's room for.
pub fn room_for_delay(tapped: Take) -> (Int, Int) {
  claim every delay: i16 {
    has_room_for(tapped, delay) == (result.0 <= delay <= result.1)
  }

  pulse = first_pulse(tapped)
  (earliest_pulse(tapped.pace) - pulse, latest_pulse(tapped.pace) - pulse)
}

pub proof fn pulse_absorbs_a_delay(original: Take, later: Take, delay: i16) {
  require is_delayed(later, original, delay) and has_room_for(original, delay)

  claim original.taps.is_empty() or pulse_of(later) == pulse_of(original) + delay
  claim steadied(later) == steadied(original)

  prove since_first(later) == since_first(original)
}
