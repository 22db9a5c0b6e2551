// At this pace a step is 300 ms, and a stumble is more than 60 ms from the other bars.
const pace = Pace.brisk

fn every_step() -> List<Int> { List.filled_by(32, step => step * 300) }

// Each rejected tap's time, and the reason.
fn rejected(times: [Int]) -> List<(Int, Rejection)> {
  var found = List<(Int, Rejection)>()
  for i, verdict in match_taps(times, pace) {
    if verdict.rejection is some(reason) { found.push((times[i], reason)) }
  }

  found
}

test "steady taps are all matched, each to its own step" {
  expect match_taps(every_step(), pace) == List.filled_by(32, step => Verdict { step })
}

test "a tap that's far from the same step in the other bars is a stumble" {
  var times = every_step()
  times[10] += 61
  times[11] += 60
  times[20] -= 61
  expect rejected(times) == [(3061, :stumble), (5939, :stumble)]
}

test "a large lean isn't a stumble if it's there in every bar, but a tap on the click then is" {
  var times = every_step()
  for step in [3, 11, 27] { times[step] += 120 }
  expect rejected(times) == [(5700, :stumble)]
}

test "of two taps on a step, the one that's more like the other bars is kept" {
  expect rejected(every_step() + [2960, 6040]) == [(2960, :double), (6040, :double)]
}

test "of two taps at the same moment, one is kept" {
  expect rejected(every_step() + [900]) == [(900, :double)]
}

test "taps outside the four bars are set aside, but an early first tap isn't" {
  times = [-600, -300, -40] + every_step()[1..] + [9600]
  expect rejected(times) == [(-600, :too_soon), (-300, :too_soon), (9600, :too_late)]
}

test "a step that's tapped in only one bar isn't a habit" {
  beats = List.filled_by(16, beat => beat * 600)
  expect rejected(beats + [300]) == [(300, :one_off)]
  expect rejected(beats + [300, 2700]) == []
}

test "the order of the taps makes no difference to which are rejected" {
  var times = every_step() + [2960]
  times[20] += 100
  expect rejected(times.reversed()) == rejected(times).reversed()
}
