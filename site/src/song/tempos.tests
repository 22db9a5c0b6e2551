import ./reader { read_midi }
import ./samples { midi_file, notes_at, slowing_triplet, tempo_at, track_chunk }

test "a bar that slows to 60 after half a beat lasts 3750 ms" {
  tempos = Tempos(read_midi(slowing_triplet()))
  expect [0, 60, 90, 480].map(tick => tempos.ms_at(tick * 2000)) == [0.0, 250.0, 500.0, 3750.0]
}

test "it's 120 until any track gives a tempo, and of two on one tick the later counts" {
  first = track_chunk(notes_at([0]) + [tempo_at(240, 100_000)], 480)
  second = track_chunk([tempo_at(120, 250_000), tempo_at(240, 666_667)], 480)
  tempos = Tempos(read_midi(midi_file([first, second])))
  expect [0, 119, 120, 240].map(tick => tempos.beats_a_minute(tick * 2000)) == [120, 120, 240, 90]
  expect tempos.ms_at(360 * 2000).is_near(1416.667, 0.000_001)
}
