import ./takes { Shift, Tap, most_taps }

// Four bars at 100 beats a minute, where a step is 300 ms. `lates` has a lateness for each place in
// the bar, or none for one that isn't tapped.
fn tapped_as(lates: [Int?]) -> Take {
  var taps = List<Tap>()
  for step in 0..32 {
    if lates[step % 8] is some(late) { taps.push(Tap(step * 300 + late)) }
  }

  Take { pace: :brisk, taps }
}

fn summary(tapped: Take) -> (Int, List<Int>) {
  reading = read_take(tapped)
  found = reading.feel else panic("the take has no feel")
  (reading.delay, found.leans.map(lean => Int(lean)))
}

test "someone who is always late by the same amount has a delay and no lean" {
  expect summary(tapped_as([70; 8])) == (70, [0, 0, 0, 0, 0, 0, 0, 0])
}

test "a swing is told apart from a delay" {
  swung = tapped_as([40, 130, 40, 130, 40, 130, 40, 130])
  expect summary(swung) == (40, [0, 300, 0, 300, 0, 300, 0, 300])
}

test "one beat that's always early is a lean, and doesn't move the others" {
  expect summary(tapped_as([-50, -20, -20, -20, -20, -20, -20, -20]))
    == (-20, [-100, 0, 0, 0, 0, 0, 0, 0])
}

test "a habit is the average of the matched taps, and a stumble doesn't count" {
  var tapped = tapped_as([0; 8])
  tapped.taps[1] = 330
  tapped.taps[9] = 2715
  tapped.taps[25] = 7500 + 120
  expect summary(tapped) == (0, [0, 50, 0, 0, 0, 0, 0, 0])
}

test "a tap in the count-in doesn't move the habit, even by a rounding" {
  var tapped = tapped_as([0, 2, 0, 2, 0, 2, 0, 2])
  tapped.taps[1] += 1
  tapped.taps[2] -= 1
  with_stray = Take { ..tapped, taps: tapped.taps + [Tap(-600 + each(-140, -70, 70, 140))] }
  expect read_take(with_stray).verdicts[32].rejection == :too_soon
  expect summary(with_stray) == summary(tapped)
}

test "an & that wasn't tapped leans like those that were" {
  ride_cymbal = tapped_as([0, none, 0, 60, 0, none, 0, 120])
  expect summary(ride_cymbal) == (0, [0, 300, 0, 200, 0, 300, 0, 400])
}

test "someone who taps only the beats, or only between them, still has a feel" {
  expect summary(tapped_as([10, none, 70, none, 10, none, 70, none]))
    == (40, [-100, 0, 100, 0, -100, 0, 100, 0])
  expect summary(tapped_as([none, 50, none, 50, none, 50, none, 80]))
    == (50, [0, 0, 0, 0, 0, 0, 0, 100])
}

test "it takes eight matched taps to make a feel" {
  var tapped = tapped_as([0, none, none, none, 0, none, none, none])
  expect read_take(tapped).feel is not none
  _ = tapped.taps.pop()
  expect read_take(tapped).feel is none
  expect read_take(Take { pace: :slow, taps: [] }) == Reading { verdicts: [], delay: 0, feel: none }
}

type Swing = Int where -20 <= it <= 45
type Wobble = Int where -15 <= it <= 15
type SmallDelay = Int where -50 <= it <= 80

// `swing` is a percentage of a step, and the wobbles are in milliseconds.
fn by_hand(pace: Pace, swing: Swing, wobbles: [Wobble; 32]) -> Take {
  swing_ms = pace.step_ms * swing / 100
  taps = List.filled_by(32, step => Tap(step * pace.step_ms + step % 2 * swing_ms + wobbles[step]))
  Take { pace, taps }
}

test "an unsteady hand's swing is found, with every tap on its own step" (
  pace: Pace,
  swing: Swing,
  wobbles: [Wobble; 32],
) {
  tapped = by_hand(pace, swing, wobbles)
  expect read_take(tapped).verdicts == List.filled_by(32, step => Verdict { step })
  (delay, leans) = summary(tapped)
  expect delay.abs() <= 15

  // A lean is off by at most its own wobble and the beats', and a little for rounding.
  for place, lean in leans {
    expect (lean - place % 2 * swing * 10).abs() <= 32 * ticks_per_step / pace.step_ms
  }
}

// The proof leaves it to `has_room_for` to say which delays are small. This says it in
// milliseconds.
test "a real take has room for a delay from 50 ms early to 80 ms late" (
  pace: Pace,
  swing: Swing,
  wobbles: [Wobble; 32],
  delay: SmallDelay,
) {
  tapped = by_hand(pace, swing, wobbles)
  later = tapped.delayed(i16(delay)) else panic("the take is off the clock")
  expect has_room_for(tapped, i16(delay))
  expect read_take(later) == Reading { ..read_take(tapped), delay: read_take(tapped).delay + delay }
}

// README.md has these figures. `swing` is in sixths of a step, so 2 is a triplet and 3 is dotted.
test "the feel holds up to the delay that's promised, and a little later is read a step over" {
  (pace, limits) = each(
    (Pace.slow, [310, 225, 185]),
    (Pace.easy, [230, 170, 135]),
    (Pace.brisk, [185, 135, 110]),
    (Pace.quick, [155, 115, 95]),
  )
  (swing, column) = each((0, 0), (2, 1), (3, 2))
  taps = List.filled_by(32, step => Tap((6 * step + step % 2 * swing) * pace.step_ms / 6))
  at_limit = Take { pace, taps: taps.map(tap => Tap(tap + limits[column])) }
  expect summary(at_limit) == (limits[column], summary(Take { pace, taps }).1)

  past_limit = Take { pace, taps: taps.map(tap => Tap(tap + limits[column] + 10)) }
  expect read_take(past_limit).verdicts[0].step == 1
}

// The taps are a whole step from where the first reading has room for them.
test "a take that's a step out has its own steps and feel again in the right reading" (
  pace: Pace,
  swing: Swing,
  wobbles: [Wobble; 32],
  delay: SmallDelay,
) {
  (shift, out_by) = each((Shift.step_before, pace.step_ms), (Shift.step_after, -pace.step_ms))
  tapped = by_hand(pace, swing, wobbles)
  out = tapped.with_shift(shift).delayed(i16(out_by + delay)) else panic("it's off the clock")
  in_time = read_take(tapped)
  expect read_take(out) == Reading { ..in_time, delay: in_time.delay + out_by + delay }
}

test "another reading rejects taps by the usual rules, from the steps that it gives them" {
  var tapped = tapped_as([0, none, 0, none, 0, none, 0, none])
  tapped.taps.extend([-300, 2100, 9300, 9600])
  rejections = Shift.all.map(shift => {
    read_take(tapped.with_shift(shift)).verdicts.filter(it => not it.is_matched())
  })

  expect rejections == [
    [Verdict { step: -1, rejection: :too_soon }, Verdict { step: -2, rejection: :too_soon }],
    [Verdict { step: -1, rejection: :too_soon }, Verdict { step: 32, rejection: :too_late }],
    [Verdict { step: 32, rejection: :too_late }, Verdict { step: 33, rejection: :too_late }],
  ]
}

type TakeStep = Int where 0 <= it < 32
type Stray = Int where -3000 <= it <= 12_000

// No claim says where the pulse is, and a wrong one would move taps to their neighbors' steps.
test "a delayed take keeps its steps and its room, despite gaps and two stray taps" (
  pace: Pace,
  swing: Swing,
  wobbles: [Wobble; 32],
  skipped: [TakeStep; 4],
  strays: [Stray; 2],
  delay: SmallDelay,
) {
  whole = by_hand(pace, swing, wobbles)
  steps = List.filled_by(32, step => step).filter(step => not skipped.any(it => it == step))
  tapped = Take { pace, taps: steps.map(step => whole.taps[step]) + strays.map(it => Tap(it)) }
  later = tapped.delayed(i16(delay)) else panic("the take is off the clock")
  expect read_take(later).verdicts[..steps.size].map(it => it.step) == steps
  expect read_take(later).feel is not none and read_take(later).feel == read_take(tapped).feel
}

test "a hard skip is still found when it's tapped unevenly and with gaps" {
  var tapped = tapped_as([20, 180, 20, 180, 20, 180, 20, 180])
  for i, nudge in [-20, 25, 10, -15, 20, -25, -10, 15] {
    tapped.taps[i] += nudge
    tapped.taps[i + 8] -= nudge
  }

  tapped.taps.remove_range(18, 21)
  expect summary(tapped) == (20, [0, 533, 0, 533, 0, 533, 0, 533])
}

test "any taps at all can be read" (tapped: Take) {
  expect read_take(tapped).verdicts.size == tapped.taps.size
}

test "the longest take that a link can hold is read, at either end of the clock" (
  pace: Pace,
  shift: Shift,
) {
  taps = List.filled_by(most_taps, i => Tap(if i % 2 == 0 { i - 60_000 } else { 60_000 - i }))
  reasons = read_take(Take { pace, taps, shift }).verdicts.map(it => it.rejection)
  expect reasons.count(it => it == :too_soon) == 200 and reasons.count(it => it == :too_late) == 200
}

test "a flurry of taps can be read" (pace: Pace, shift: Shift, gaps: [u8; 120]) {
  var time = -500
  taps = gaps.map(gap => {
    time += gap
    Tap(time)
  })

  expect read_take(Take { pace, taps, shift }).matched_count() <= 32
}
