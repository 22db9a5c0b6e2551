import ./feel { Feel }

const late_ands = Feel { leans: [0, 800, 0, 800, 0, 800, 0, 800] }
const early_beats = Feel { leans: [-500, 0, -500, 0, -500, 0, -500, 0] }

test "the waits between steps are long and short in turn" {
  groove = Groove(late_ands, 50)
  var playhead = Playhead(groove)
  expect List.filled_by(4, _ => playhead.advance(groove)) == [600, 1400, 600, 1400]
}

test "a step waits its turn when the groove changes under it, and the next is back on time" {
  late = Groove(late_ands, 100)
  early = Groove(early_beats, 100)
  var playhead = Playhead(late)
  _ = playhead.advance(late)
  _ = playhead.advance(late)
  expect playhead.tick == 1800

  // The new groove would put this step at tick 1500.
  expect playhead.advance(early) == least_gap
  _ = playhead.advance(early)
  expect (playhead.step, playhead.tick) == (3, 3000)
}

test "after the sharpest change there can be, it does take three steps to get back on time" {
  latest = Groove(Feel { leans: List.filled(8, 1000) }, 100)
  earliest = Groove(Feel { leans: List.filled(8, -1000) }, 100)
  var playhead = Playhead(latest)
  expect List.filled_by(4, _ => playhead.advance(earliest)) == [150, 150, 700, 1000]
}
