import ./samples {
  Jotting, chunk, file_of_size, finely_timed, five_notes, jotted_track, meter_at, midi_file,
  notes_at, one_track, slowing_triplet, track_chunk,
}
import ./writer { write_midi }

test "a file is read with its tracks, and each event's time from the start" {
  file = read_midi(slowing_triplet())
  expect (file.format, file.division, file.bars()) == (1, 120, 1)
  expect file.tracks.map(track => track.end) == [480, 480]
  expect file.tracks[0].events
    == [Event { tick: 0, message: :tempo(500_000) }, Event { tick: 60, message: :tempo(1_000_000) }]
  expect file.tracks[1].events.map(event => event.tick) == [0, 40, 40, 60, 60, 80, 80, 120]
}

test "running status, system-exclusive messages and unknown meta events are read" {
  events = read_midi(finely_timed()).tracks[0].events
  expect events[..4].map(event => event.message) == [
    :exclusive(0xf0, [0x7e, 0x7f, 9, 1, 0xf7]),
    :meta(0x60, [1, 0x90, 0xff]),
    :channel(0x90, 60, 90),
    :channel(0x90, 61, 90),
  ]
  expect (events.size, events.count(event => event.message.starts_note())) == (12, 5)
}

test "running status carries on past a meta event, and suits a message of one byte" {
  file =
    one_track([(0, [0xc0, 5]), (0, [0xff, 1, 0]), (0, [6]), (0, [0xd0, 7]), (0, [0x90, 60, 1])])
  expect read_midi(file).tracks[0].events[2..4].map(event => event.message)
    == [:channel(0xc0, 6, none), :channel(0xd0, 7, none)]
}

fn ending_at(end: Int) -> List<u8> {
  midi_file([track_chunk(notes_at([0], length: 0), 0), track_chunk([], end), track_chunk([], 0)])
}

test "bars run to the longest track's end, rounded up, and there can be 2,000" {
  expect [0, 1, 480, 481, 960_000].map(end => read_midi(ending_at(end)).bars())
    == [1, 1, 1, 2, 2000]
  expect read_midi(ending_at(960_001)) fails :too_long(2001)
}

test "a file can have 1,000,000 bytes" {
  expect read_midi(file_of_size(1_000_000)) succeeds
  expect read_midi(file_of_size(1_000_001)) fails :too_large
}

test "only 4/4 and 2/2 will do, and the first that won't is named" {
  good = track_chunk(notes_at([0]) + [meter_at(0, 4, 2), meter_at(480, 2, 1)], 480)
  expect read_midi(midi_file([good])) succeeds
  (beats, power, note) = each((3, 2, 4), (2, 2, 4), (4, 1, 2), (8, 3, 8))
  late = track_chunk([meter_at(2400, 5, 2)], 2400)
  early = track_chunk([meter_at(1920, u8(beats), u8(power))], 1920)
  _ = read_midi(midi_file([good, late, early])) catch e {
    expect e == :wrong_meter(beats, note, 5)
    return
  }

  panic("the file was opened")
}

test "a file of another kind is refused" {
  track = track_chunk(notes_at([0]), 480)
  expect read_midi([]) fails :not_midi
  expect read_midi(midi_file([track], format: 2)) fails :wrong_format(2)
  expect read_midi(midi_file([track], division: 0xe728)) fails :timed_in_frames
  expect read_midi(midi_file([track], division: 32_767)) succeeds
  expect read_midi(one_track([(0, [0x90, 60, 0]), (0, [0x80, 60, 64])])) fails :no_notes
}

test "a file is refused wherever it's cut off" {
  file = slowing_triplet()
  for size in 4..file.size {
    expect read_midi(file[..size]) fails :cut_off | :wrong_track_count
  }
}

test "a header that doesn't fit its file is damage" {
  track = track_chunk(notes_at([0]), 480)
  expect read_midi(midi_file([track], division: 0)) fails :bad_header
  expect read_midi(chunk("MThd", [0, 0, 0, 1]) + track) fails :bad_header
  expect read_midi(midi_file([track, track], format: 0)) fails :wrong_track_count
  expect read_midi(midi_file([track]) + track) fails :wrong_track_count
  expect read_midi(midi_file([track + [0, 0x90, 60, 100], track])) fails :bad_track(1)
}

test "what stands where a promised track should be decides the reason" {
  track = track_chunk(notes_at([0]), 480)
  (junk, filler): (List<u8>, List<u8>) = ([1, 2, 3, 4], [0, 0, 0x1a, 0, 0])
  expect read_midi(midi_file([junk])) fails :bad_track(1)
  expect read_midi(midi_file([track, track, junk])) fails :bad_track(2)
  expect read_midi(midi_file([track, junk[..3].list()])) fails :cut_off
  expect read_midi(midi_file([track, chunk("XFIH", junk)[..9].list()])) fails :cut_off
  expect read_midi(midi_file([track, chunk("XFIH", junk)])) fails :wrong_track_count
  expect read_midi(midi_file([track, filler])) fails :wrong_track_count
}

const bad_tracks: List<List<u8>> = [
  [0, 0x90, 60, 100],                                   // It has no end.
  [0, 0xff, 0x2f, 0, 0, 0x90, 60, 100],                 // It goes on after its end.
  [0, 0xff, 0x2f, 1, 0],                                // Its end holds something.
  [0, 60, 100, 0, 0xff, 0x2f, 0],                       // No status is running.
  [0, 0x90, 60, 0x80, 0, 0xff, 0x2f, 0],                // A status comes in place of a velocity.
  [0, 0xf8, 0, 0xff, 0x2f, 0],                          // This status is only for a cable.
  [0x80, 0x80, 0x80, 0x80, 0, 0xff, 0x2f, 0],           // A time has five bytes.
  [0, 0xff, 1, 9, 0, 0xff, 0x2f, 0],                    // A text runs past the end.
  [0, 0xff, 0x51, 3, 0, 0, 0, 0, 0xff, 0x2f, 0],        // A quarter note takes no time.
  [0, 0xff, 0x51, 2, 7, 0, 0, 0xff, 0x2f, 0],           // A tempo is too short.
  [0, 0xff, 0x58, 1, 4, 0, 0xff, 0x2f, 0],              // So is a time signature.
  [0, 0xff, 0x58, 4, 4, 200, 24, 8, 0, 0xff, 0x2f, 0],  // There's no such note.
]

test "a track that can't be read is named" {
  for body in bad_tracks {
    file = midi_file([track_chunk(notes_at([0]), 480), chunk("MTrk", body)])
    expect read_midi(file) fails :bad_track(2)
  }
}

test "unknown chunks and padding aren't damage" {
  after = chunk("XFIH", [1, 2]) + [0, 0x1a]
  expect read_midi(five_notes() + after) == Midi { ..read_midi(five_notes()), trailer: after }
}

test "a newline, spaces, 0xFF or a line of text after the last track is padding" {
  file = one_track(notes_at([0, 40, 80], length: 40))
  paddings: List<List<u8>> = ["\n", "\r\n", " ".repeat(50), "Made in 1997."].map(
    it => it.bytes.list()
  ) + [List.filled(50, u8(0xff))]
  for padding in paddings {
    expect read_midi(file + padding) == Midi { ..read_midi(file), trailer: padding }
  }

  expect read_midi(file + file[14..].list()) fails :wrong_track_count
  expect read_midi(file[..file.size - 1]) fails :cut_off
}

// These four letters would begin a further track.
type Junk = List<u8> where not it.contains("MTrk")
type Filler = bytes(Junk) | words(Text) | unknown_chunk(List<u8>)

fn padding_of(fillers: [Filler]) -> List<u8> {
  fillers.flat_map(filler => match filler {
    :bytes(bytes) => bytes
    :words(words) => concat(["Note: ", words, " has one MTrk."])
    :unknown_chunk(body) => chunk("XFIH", body)
  })
}

test "whatever follows the last track is kept as padding, and makes up for no track" (
  jottings: List<Jotting>,
  fillers: List<Filler>,
) {
  (track, padding) = (jotted_track(jottings), padding_of(fillers))
  file = midi_file([track, track])
  expect read_midi(file + padding) == Midi { ..read_midi(file), trailer: padding }
  expect write_midi(read_midi(file + padding)) == write_midi(read_midi(file)) + padding

  // A track is missing from the first of these, and the second has a further one that's cut off.
  expect read_midi(file[..file.size - track.size].list() + padding) fails _
  expect read_midi(file + track[..4].list() + padding) fails :wrong_track_count

  // Junk with a zero in it can spell the head of a chunk, which would take in what comes next.
  if fillers.any(it => it is :bytes(junk) and junk.has(0)) { return }
  expect read_midi(file + padding + track) fails :wrong_track_count
}

test "a further track is refused behind zeros too" {
  expect read_midi(five_notes() + [0, 0, 0x1a] + track_chunk([], 0)) fails :wrong_track_count
}

test "a track that's inside an unknown chunk isn't a further one" {
  after = chunk("XFIH", track_chunk(notes_at([0]), 480)) + [each(u8(0), '\n')]
  expect read_midi(five_notes() + after).trailer == after
}

test "text that has a track's four letters is still padding" {
  after = concat(["Note: MTrk", each("", "\0", "\0\0\0\0", "\0\0 is a track", " is a track")])
  expect read_midi(five_notes() + after).trailer == after
}

test "a further track that's cut off is padding only if it's behind padding" {
  (file, track) = (five_notes(), five_notes()[14..].list())
  cut_track = track[..track.size - 1].list()
  expect write_midi(read_midi(file + ['\n'] + cut_track)) == file + ['\n'] + cut_track
  expect read_midi(file + cut_track) fails :wrong_track_count
  expect read_midi(file + ['\n'] + track) fails :wrong_track_count
}
