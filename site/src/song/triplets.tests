import ./samples { midi_file, notes_at, one_track, track_chunk, triplet_against }
import ./song { Song }

fn pins(file: [u8]) -> List<Size> { Song("", file).triplets.pins }

test "a triplet's starts are pinned, and those of its ends that are in its beat" {
  chord = notes_at([160], length: 5, pitch: 64) + notes_at([200], length: 100, pitch: 64)
  file = one_track(notes_at([0, 120, 160, 200]) + chord + notes_at([140], length: 1, pitch: 50))
  expect pins(file) == [120, 150, 160, 165, 190, 200, 230]
}

test "it takes three notes, just on the thirds of one beat" {
  nearly: List<List<Int>> = [[0, 80], [0, 40], [0, 41, 80], [0, 80, 160], [40, 80, 120]]
  for starts in nearly { expect pins(one_track(notes_at(starts))) == [] }
  expect pins(one_track(notes_at([0, 33, each(66, 67)]), end: 400, division: 100)) == []
  expect pins(one_track(notes_at([0, 1, 2], length: 1), end: 12, division: each(1, 2))) == []
  expect pins(one_track(notes_at([0, 1, 2], length: 1), end: 12, division: 3)) == [0, 1, 2]
}

test "all three have to be on one channel of one track" {
  (two, third) = (notes_at([0, 40], channel: 16), notes_at([80], channel: each(u8(1), 15)))
  expect pins(one_track(two + third)) == []
  for last in [third, notes_at([80], channel: 16)] {
    expect pins(midi_file([track_chunk(two, 480), track_chunk(last, 480)])) == []
  }
}

test "another channel's note doesn't belong to a triplet that it starts with" {
  file = one_track(notes_at([0, 40, 80], length: 40) + notes_at([40], length: 5, channel: 2))
  expect pins(file) == [0, 40, 80]
}

test "the other sixths belong to a triplet if its own channel has all three, chords and all" {
  (thirds, two) = (notes_at([0, 40, 80], length: 40), notes_at([20, 60], length: 20))
  chord = notes_at([100], length: 5) + notes_at([100], length: 50, pitch: 64)
  stray = notes_at([10], length: 1, pitch: 50)
  expect pins(one_track(thirds + two + chord + stray)) == [0, 20, 40, 60, 80, 100, 105]
  expect pins(one_track(thirds + two + notes_at([100], channel: 2))) == [0, 40, 80]
  expect pins(triplet_against(two + chord)) == [0, 40, 80]
  expect pins(one_track(notes_at([0, 40]) + two + chord)) == []
}
