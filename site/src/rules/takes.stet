// A take is one person's taps, just as they were made, and the reading of them that was chosen.
import ./bar { steps_per_bar }

pub const bars_per_take = 4
pub const steps_per_take = bars_per_take * steps_per_bar

// How fast the click goes. Each of these has a step of a whole number of milliseconds.
pub table Pace | label: Str | beats_a_minute: Int | step_ms: Int {
  slow         | "Slow"     | 60                  | 500
  easy         | "Easy"     | 80                  | 375
  brisk        | "Brisk"    | 100                 | 300
  quick        | "Quick"    | 120                 | 250
}

claim every pace: Pace { pace.beats_a_minute * pace.step_ms * 2 == 60_000 }

// When a tap came, in milliseconds after the first click that follows the count-in. The slowest
// take lasts about 20 seconds.
pub type Tap = Int where -60_000 <= it <= 60_000

// Ten fingers drumming for a whole take come to about this many.
pub const most_taps = 400

// The taps alone can't tell whether they're a whole step out. So the person may give every tap to
// the step before the one that the first reading gave it, or to the step after.
pub table Shift | label: Str    | steps: Int {
  step_before   | "Step before" | -1
  unshifted     | "First guess" | 0
  step_after    | "Step after"  | 1
}

pub data Take { pace: Pace, taps: List<Tap>, shift: Shift = :unshifted }
  where taps.size <= most_taps

pub fn Take.with_shift(self, shift: Shift) -> Take { Take { ..self, shift } }

// The same take with each tap `delay` milliseconds later, or none if that's off the end of the
// clock.
pub fn Take.delayed(self, delay: i16) -> Take? {
  claim if result is some(later) { is_delayed(later, self, delay) }
  claim (result is none) == any tap in @taps { (tap + delay).abs() > 60_000 }

  var taps = List<Tap>()
  for tap in @taps { taps.push(try Tap.of(tap + delay)) }
  Take { ..self, taps }
}

pub spec fn is_delayed(later: Take, original: Take, delay: Int) -> Bool {
  later.pace == original.pace
    and later.shift == original.shift
    and later.taps.size == original.taps.size
    and every i in 0..original.taps.size { later.taps[i] == original.taps[i] + delay }
}
