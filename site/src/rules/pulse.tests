import ./takes { Tap }

// Four bars at 100 beats a minute, where a step is 300 ms.
fn swung(swing: Int, delay: Int) -> Take {
  taps = List.filled_by(32, step => Tap(step * 300 + delay + step % 2 * swing))
  Take { pace: :brisk, taps }
}

fn steps_of(tapped: Take) -> List<Int> { steadied(tapped).map(time => nearest_step(time, 300)) }

test "the pulse is halfway between the beats and the swung steps" {
  expect pulse_of(swung(0, 0)) == 0
  expect pulse_of(swung(0, -43)) == -43
  expect pulse_of(swung(100, 21)) == 71
}

test "a swung tap keeps its own step, even when it's nearer to the next click" {
  swing = each(-90, 0, 100, 150, 190)
  delay = each(-60, 0, 45, 90)
  expect steps_of(swung(swing, delay)) == List.filled_by(32, step => step)
}

test "a take with no taps is on the click" { expect pulse_of(Take { pace: :easy, taps: [] }) == 0 }
