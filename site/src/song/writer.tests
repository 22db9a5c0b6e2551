import ./reader { read_midi }
import ./samples {
  Jotting, chunk, finely_timed, five_notes, jotted_track, midi_file, notes_at, one_track,
  slowing_triplet, track_chunk,
}

test "a file is written just as it was read" {
  file = each(five_notes(), slowing_triplet(), finely_timed())
  expect write_midi(read_midi(file)) == file
}

test "a longer header, unknown chunks and padding stay where they were" {
  track = track_chunk(notes_at([0]), 480)
  file = chunk("MThd", [0, 1, 0, 2, 0, 96, 7, 7])
    + chunk("Odd1", [1])
    + track
    + chunk("Odd2", [])
    + track
    + chunk("Odd3", [0, 0])
    + [0x1a, 0x1a]
  expect write_midi(read_midi(file)) == file
}

test "a time takes from one byte to four" {
  gap = each(127, 128, 16_383, 16_384, 2_097_151, 2_097_152, 2000 * 4 * 32_767)
  file = one_track(notes_at([0], length: gap), end: gap, division: 32_767)
  expect write_midi(read_midi(file)) == file
}

test "a status is given again after a meta event or a system-exclusive message" {
  between: List<u8> = if each(true, false) { [0xff, 1, 0] } else { [0xf0, 1, 0xf7] }
  loose = one_track([(0, [0x90, 60, 1]), (0, between), (0, [61, 1])])
  expect write_midi(read_midi(loose))
    == one_track([(0, [0x90, 60, 1]), (0, between), (0, [0x90, 61, 1])])
}

test "whatever is written reads back the same" (first: List<Jotting>, second: List<Jotting>) {
  opened = read_midi(midi_file([jotted_track(first), jotted_track(second)]))
  expect opened.tracks.map(track => track.events.size) == [first.size + 1, second.size + 1]
  expect read_midi(write_midi(opened)) == opened
}
