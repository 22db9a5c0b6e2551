import ./reader { read_midi }
import ./samples { Timed, finely_timed, midi_file, notes_at, one_track, track_chunk }

fn spans(file: [u8]) -> List<(Int, Int)> {
  notes_of(read_midi(file)).map(note => (Int(note.start), Int(note.end)))
}

test "a velocity of 0 ends a note, and doesn't start one" {
  expect spans(finely_timed())
    == [(2, 9600), (2400, 9600), (4800, 9600), (4802, 9600), (4803, 9600)]
}

test "an end is for the oldest note on its key, and a note with none lasts as long as its track" {
  (down, up): (List<u8>, List<u8>) = ([0x90, 60, 100], [0x80, 60, 0])
  file = one_track([(0, up), (10, down), (20, down), (30, up), (40, down), (50, up)], end: 400)
  expect spans(file) == [(10, 30), (20, 50), (40, 400)]
}

test "a note isn't ended by another key, channel or track, or by pressure on its key" {
  others = notes_at([10], pitch: 61) + notes_at([30], channel: 2) + [(70, [0xa0, 60, 0])]
  first = track_chunk(notes_at([0], length: 200) + others, 480)
  file = midi_file([first, track_chunk(notes_at([20]), 480)])
  expect spans(file) == [(0, 200), (10, 40), (20, 50), (30, 60)]
}

test "only channel 10 has drums" {
  var events = notes_at([0], pitch: 36, channel: 9) + notes_at([0], pitch: 36, channel: 11)
  for pitch in [34, 35, 36, 37, 40, 41] {
    events += notes_at([pitch], pitch: u8(pitch), channel: 10)
  }

  expect notes_of(read_midi(one_track(events))).map(note => note.voice)
    == [:piano, :piano, :cymbal, :stomp, :stomp, :brush, :brush, :cymbal]
}
