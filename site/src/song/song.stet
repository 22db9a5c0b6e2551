// A file that has been opened, and what's needed to show it and play it.
import ./midi { Midi }
import ./notes { Note, notes_of }
import ./reader { read_midi }
import ./tempos { Tempos }

pub type Song {
  pub readonly name: Text,
  pub readonly file: Midi,
  pub readonly bars: Int,
  pub readonly notes: List<Note>,
  pub readonly tempos: Tempos,
}

pub fn Song.new(name: Str, bytes: [u8]) -> Song {
  file = read_midi(bytes)
  Song { name, bars: file.bars(), notes: notes_of(file), tempos: Tempos(file), file }
}
