// A file that has been opened, and what's needed to show it and play it.
import ../rules/bar { ticks_per_step }
import ./midi { Midi }
import ./notes { Note, notes_of }
import ./reader { read_midi }
import ./tempos { Tempos }
import ./triplets { Triplets, no_triplets }

pub type Song {
  pub readonly name: Text,
  pub readonly file: Midi,
  pub readonly bars: Int,
  pub readonly notes: List<Note>,
  pub readonly tempos: Tempos,
  pub readonly triplets: Frozen<Triplets>,
}

pub fn Song.new(name: Str, bytes: [u8]) -> Song {
  file = read_midi(bytes)
  notes = notes_of(file)
  triplets = Frozen.of(Triplets(notes, file.division))
  Song { name, bars: file.bars(), notes, tempos: Tempos(file), triplets, file }
}

// The triplets that are kept even, by whether the switch for that is on. Saving, drawing and
// playing all take the switch in this shape.
pub fn Song.kept_even(self, is_even: Bool) -> Frozen<Triplets> {
  if is_even { @triplets } else { Frozen.of(no_triplets) }
}

// The tick of the file at which a bar begins.
pub fn Song.start_of(self, bar: Int) -> Int { bar * 4 * @file.division }

// The position of the first note that's in this bar or a later one.
pub fn Song.first_note_in(self, bar: Int) -> Int {
  @notes.partition_point(note => note.start < @start_of(bar))
}

// How many milliseconds into the song one of the groove's ticks comes.
pub fn Song.ms_at(self, moment: Int) -> F64 { @tempos.ms_at(moment * @file.division) }

pub fn Song.beats_a_minute(self, step: Int) -> Int {
  @tempos.beats_a_minute(step * ticks_per_step * @file.division)
}
