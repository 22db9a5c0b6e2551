fn peak(samples: [F32]) -> F64 { samples.map(it => F64(it).abs()).max() else 0.0 }

fn energy(samples: [F32]) -> F64 { samples.sum(it => F64(it).powi(2)) }

test "every sound is audible, speaks at once, and ends in silence" {
  sounds: List<Sound> = [
    :bell(88), :piano(55, 60, 64), :bass(41), :cymbal, :brush, :stomp, :click(true), :tap,
  ]

  for sound in sounds {
    samples = render(sound)
    expect 0.05 < peak(samples) < 0.6

    // A sound that swelled would seem to lean, so it has to be loudest in its first 20 ms.
    expect samples.chunks(882).all(part => energy(part) <= energy(samples[..882]))
    expect peak(samples.last_items(100)) < 0.001
  }
}

test "the A above middle C rings 440 times a second" {
  // By half a second, the upper partials have died away.
  half_second = render(:bell(69))[22_050..44_100].list()
  rises = List.filled_by(22_049, i => half_second[i] < 0.0 and half_second[i + 1] >= 0.0)
  expect 219 <= rises.count(it => it) <= 221
}

test "every key of a song's piano is audible, and ends in silence" {
  for pitch in [u8(0), 21, 60, 108, 127] {
    samples = render(:key(pitch))
    expect 0.05 < peak(samples[..882])
      and peak(samples) < 0.6
      and peak(samples.last_items(100)) < 0.001
  }
}

test "a key rings at its own pitch, even the highest" {
  (pitch, frequency) = each((45, 110), (69, 440), (127, 12_544))
  second = render(:key(u8(pitch)))[88_200..=132_300].list()
  rises = List.filled_by(44_100, i => second[i] < 0.0 and second[i + 1] >= 0.0)
  expect (rises.count(it => it) - frequency).abs() <= 1
}
