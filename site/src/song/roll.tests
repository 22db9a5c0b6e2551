import ../rules/feel { Feel }
import ./samples { notes_at, one_track }

fn marks(file: [u8], bar: Int) -> List<(Int, Int, Int, Bool)> {
  song = Song("", file)
  groove = Groove(Feel { leans: [0, 250, 0, 250, 0, 250, 0, 250] }, 100)
  notes_shown(song, bar, :piano).map(note => {
    mark = mark_of(song, bar, note, groove)
    (mark.written, mark.from, mark.to, mark.is_tied)
  })
}

test "a note is tied over a bar line, unless it ends there" {
  file = one_track(notes_at([420], length: 120) + notes_at([450], pitch: 62), end: 1440)
  expect marks(file, 0) == [(7000, 7250, 8000, false), (7500, 7625, 8000, false)]
  expect marks(file, 1) == [(0, 0, 1250, true)] and marks(file, 2) == []
}

test "a note on a bar line is in the next bar, if there is one" {
  file = one_track(notes_at([480, 960], length: 0), end: 960)
  expect marks(file, 0) == [] and marks(file, 1) == [(0, 0, 0, false), (8000, 8000, 8000, false)]
}

test "a doubled note is drawn once, at its longest" {
  file =
    one_track(notes_at([0]) + notes_at([0], length: 120, channel: 2) + notes_at([0], pitch: 61))
  expect marks(file, 0) == [(0, 0, 2000, false), (0, 0, 625, false)]
}

test "the piano's lane has room for all of its notes, and for an octave" {
  one_note = notes_at([0]) + notes_at([0], pitch: 36, channel: 10)
  expect compass_of(Song("", one_track(one_note))) == Compass { low: 54, high: 66 }
  wide = compass_of(Song("", one_track(one_note + notes_at([0], pitch: 100))))
  expect [100, 90, 60].map(pitch => wide.depth(pitch)) == [0.0, 25.0, 100.0]
}
