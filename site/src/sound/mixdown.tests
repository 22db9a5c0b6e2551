import codec
import ../rules/feel { Feel, Lean, stiff }
import ../rules/pattern { silence }

fn is_silent(samples: [F32]) -> Bool { samples.all(it => it == 0.0) }

test "a note starts where the groove puts it, and the tune's length doesn't change" {
  var pattern = silence
  pattern.toggle(:stomp, 1)
  mixed = mix_down(pattern, Groove(Feel { leans: [0, 200, 0, 0, 0, 0, 0, 0] }, 200), 120)

  // 1.4 steps of 250 ms is 350 ms, or 15,435 samples. Eight bars are 16 seconds.
  expect is_silent(mixed[..15_435]) and not is_silent(mixed[15_435..15_440])
  expect mixed.size == 16 * 44_100
}

// Where each sound of a loop begins, if they're all well apart. A sound's first sample is silent.
fn starts_of_sounds(samples: [F32]) -> List<Int> {
  last_heard = samples.find_last_where(it => it != 0.0) else return []
  var starts = List<Int>(), quiet = samples.size - 1 - last_heard
  for i, sample in samples {
    if sample != 0.0 and quiet >= 1000 { starts.push(i - 1) }
    quiet = if sample == 0.0 { quiet + 1 } else { 0 }
  }

  starts
}

test "every step of all eight bars has its own lean" {
  set_time_limit(120s)
  leans: List<Lean> = [10, 300, -40, 220, 70, -150, 130, -260]
  place = each(0..8)
  var pattern = silence
  pattern.toggle(:stomp, place)
  pattern.toggle(:stomp, 8 + place)
  mixed = mix_down(pattern, Groove(Feel { leans }, 100), 147)

  // At this tempo a tick is just nine samples.
  expect starts_of_sounds(mixed)
    == List.filled_by(8, bar => 9 * (bar * 8000 + place * 1000 + leans[place]))
  expect mixed.size == 9 * 64_000
}

test "an early first note begins at the end of the loop" {
  var pattern = silence
  pattern.toggle(:stomp, 0)
  mixed = mix_down(pattern, Groove(Feel { leans: [-200, 0, 0, 0, 0, 0, 0, 0] }, 100), 120)
  onset = mixed.size - 2205
  expect is_silent(mixed[onset - 1000..onset]) and not is_silent(mixed[onset..onset + 5])
}

test "a last note that leans past the end is heard at the start of the loop" {
  var pattern = silence
  pattern.toggle(:stomp, 15)
  mixed = mix_down(pattern, Groove(Feel { leans: List.filled(8, 1000) }, 100), 147)
  expect starts_of_sounds(mixed) == [0, 9 * 16_000, 9 * 32_000, 9 * 48_000]
}

fn peak_of_whole_band(groove: Groove, tempo: Tempo) -> F64 {
  mixed = mix_down(Pattern { rows: List.filled(6, u16.max_value()) }, groove, tempo)
  mixed.map(it => F64(it).abs()).max() else 0.0
}

test "the whole band on every step doesn't clip" {
  set_time_limit(120s)
  crowded = Feel { leans: [0, 850, 0, 850, 0, 850, 0, 850] }
  expect 0.5 < peak_of_whole_band(Groove(each(stiff, crowded), 100), each(120, 163, 180)) <= 1.0
}

test "the whole band doesn't clip on Grandfather's shoes at their most exaggerated" {
  set_time_limit(120s)
  his = Feel { leans: [0, 320, 0, 360, -3, 320, 0, 370] }
  expect 0.5 < peak_of_whole_band(Groove(his, 250), 179) <= 1.0
}

// Three steps is the most that a groove can crowd together. A search of every tempo found them
// loudest at about 147.
test "the whole band doesn't clip with its steps as crowded as they can be" {
  set_time_limit(120s)
  leans: List<Lean> = each(
    [850, 0, -850, 0, 850, 0, -850, 0],
    [1000, 150, -700, 0, 1000, 150, -700, 0],
    [0, 1000, 150, -700, 0, 1000, 150, -700],
  )
  expect 0.5 < peak_of_whole_band(Groove(Feel { leans }, 100), each(143..152)) <= 1.0
}

test "a file has the usual header, and then its samples" {
  file = wav_file([0.5, -1.0])
  expect file[..4] == "RIFF".bytes and file.le32(4) == 40
  expect file[8..16] == "WAVEfmt ".bytes

  // These 16 bytes say that it's plain samples on one channel, 44,100 a second, of 16 bits each.
  expect file.le32(16) == 16 and codec.hex(file[20..36]) == "0100010044ac00008858010002001000"
  expect file[36..40] == "data".bytes and file.le32(40) == 4
  expect codec.hex(file[44..]) == "ff3f0180"
}
