import codec
import ../rules/feel { Feel, stiff }
import ../rules/pattern { silence }

fn is_silent(samples: [F32]) -> Bool { samples.all(it => it == 0.0) }

test "a note starts where the groove puts it, and the tune's length doesn't change" {
  var pattern = silence
  pattern.toggle(:stomp, 1)
  mixed = mix_down(pattern, Groove(Feel { leans: [0, 200, 0, 0, 0, 0, 0, 0] }, 200), 120)

  // 1.4 steps of 250 ms is 350 ms, or 15,435 samples. Eight bars are 16 seconds.
  expect is_silent(mixed[..15_435]) and not is_silent(mixed[15_435..15_440])
  expect mixed.size == 16 * 44_100
}

test "an early first note begins at the end of the loop" {
  var pattern = silence
  pattern.toggle(:stomp, 0)
  mixed = mix_down(pattern, Groove(Feel { leans: [-200, 0, 0, 0, 0, 0, 0, 0] }, 100), 120)
  onset = mixed.size - 2205
  expect is_silent(mixed[onset - 1000..onset]) and not is_silent(mixed[onset..onset + 5])
}

test "the whole band on every step doesn't clip" {
  set_time_limit(120s)
  everything = Pattern { rows: List.filled(6, u16.max_value()) }
  crowded = Feel { leans: [0, 850, 0, 850, 0, 850, 0, 850] }
  mixed = mix_down(everything, Groove(each(stiff, crowded), 100), each(120, 163, 180))
  expect 0.5 < (mixed.map(it => F64(it).abs()).max() else 0.0) <= 1.0
}

test "a file has the usual header, and then its samples" {
  file = wav_file([0.5, -1.0])
  expect file[..4] == "RIFF".bytes and file.le32(4) == 40
  expect file[8..16] == "WAVEfmt ".bytes

  // These 16 bytes say that it's plain samples on one channel, 44,100 a second, of 16 bits each.
  expect file.le32(16) == 16 and codec.hex(file[20..36]) == "0100010044ac00008858010002001000"
  expect file[36..40] == "data".bytes and file.le32(40) == 4
  expect codec.hex(file[44..]) == "ff3f0180"
}
