import ./feels { as_tapped, swing }
import ./samples { notes_at, one_track, triplet_against, triplet_and_pair }

fn marks(file: [u8], bar: Int, is_even: Bool = false) -> List<(Int, Int, Int, Bool)> {
  song = Song("", file)
  groove = as_tapped(swing)
  notes_shown(song, bar, :piano, song.kept_even(is_even)).map(note => {
    mark = mark_of(song, bar, note, groove, song.kept_even(is_even))
    (mark.written, mark.from, mark.to, mark.is_tied)
  })
}

test "a note is tied over a bar line, unless it ends there" {
  file = one_track(notes_at([420], length: 120) + notes_at([450], pitch: 62), end: 1440)
  expect marks(file, 0) == [(7000, 7250, 8000, false), (7500, 7625, 8000, false)]
  expect marks(file, 1) == [(0, 0, 1250, true)] and marks(file, 2) == []
}

test "a note on a bar line is in the next bar, if there is one" {
  file = one_track(notes_at([480, 960], length: 0), end: 960)
  expect marks(file, 0) == [] and marks(file, 1) == [(0, 0, 0, false), (8000, 8000, 8000, false)]
}

test "a doubled note is drawn once, at its longest" {
  file =
    one_track(notes_at([0]) + notes_at([0], length: 120, channel: 2) + notes_at([0], pitch: 61))
  expect marks(file, 0) == [(0, 0, 2000, false), (0, 0, 625, false)]
}

test "an even triplet is drawn on its pegs, and the notes after it are swung" {
  expect marks(triplet_and_pair(), 0, is_even: true) == [
    (0, 0, 666, false), (666, 666, 1333, false), (1333, 1333, 2000, false),
    (2000, 2000, 3250, false), (3000, 3250, 4000, false),
  ]
}

test "two notes that were drawn as one are drawn apart once a triplet parts them" {
  file = triplet_against(notes_at([41], length: 79))
  expect marks(file, 0).map(mark => mark.1) == [0, 854, 1500]
  expect marks(file, 0, is_even: true).map(mark => mark.1) == [0, 666, 854, 1333]
}

test "the piano's lane has room for all of its notes, and for an octave" {
  one_note = notes_at([0]) + notes_at([0], pitch: 36, channel: 10)
  expect compass_of(Song("", one_track(one_note))) == Compass { low: 54, high: 66 }
  wide = compass_of(Song("", one_track(one_note + notes_at([0], pitch: 100))))
  expect [100, 90, 60].map(pitch => wide.depth(pitch)) == [0.0, 25.0, 100.0]
}
