// What the picture of a song's bar has to show.
import ../rules/bar { ticks_per_bar, ticks_per_step }
import ../rules/groove { Groove }
import ../rules/pattern { Voice }
import ./beat { placed_grain }
import ./lilt { grains_per_tick, moment_in_song }
import ./notes { Note }
import ./song { Song }
import ./triplets { Triplets }

// Where a note was written, and where it now begins and ends, in the groove's ticks from the bar
// line. One that's tied began in an earlier bar.
pub data Mark { pitch: u8, written: Int, from: Int, to: Int, is_tied: Bool }

// Two notes of one pitch that began in the same one of these would be drawn on top of each other.
const slivers_per_bar = 128

// A voice's notes that sound in a bar. Of any that couldn't be told apart, this has the longest.
// `triplets` are those that are kept even.
pub fn notes_shown(song: Song, bar: Int, voice: Voice, triplets: Triplets) -> List<Note> {
  start = song.start_of(bar)

  // A note on the song's last bar line has no later bar to be in.
  count = if bar == song.bars - 1 { song.notes.size } else { song.first_note_in(bar + 1) }
  var shown = Map<Int, Note>()
  for note in song.notes[..count] {
    if note.voice != voice or (note.start < start and note.end <= start) { continue }

    // Notes that are tied over from earlier bars all begin at the bar line.
    spot = if note.start < start { -1 } else { spot_of(song, note.start, start, triplets) }
    edit longest = shown.get_or_insert(spot * 128 + note.pitch, note)
    if note.end > longest.end { longest = note }
  }

  shown.values()
}

// Two ticks of a bar have the same spot just when they share both a sliver and a stretch, since a
// pin can part two notes however near they were written. Adding the two numbers is safe because
// neither ever falls as the tick rises, so a rise in one can't be canceled by the other.
fn spot_of(song: Song, tick: Size, bar_start: Int, triplets: Triplets) -> Int {
  sliver = (tick - bar_start) * slivers_per_bar / song.start_of(1)
  sliver + triplets.stretch_of(tick)
}

pub fn mark_of(song: Song, bar: Int, note: Note, groove: Groove, triplets: Triplets) -> Mark {
  (division, bar_line) = (song.file.division, bar * ticks_per_bar)
  (start, end) = (max(note.start, song.start_of(bar)), min(note.end, song.start_of(bar + 1)))
  Mark {
    pitch: note.pitch,
    written: start * grains_per_tick / division - bar_line,
    from: placed_grain(groove, start, division, triplets) / division - bar_line,
    to: placed_grain(groove, end, division, triplets) / division - bar_line,
    is_tied: note.start < start,
  }
}

// How many milliseconds late a step is heard.
pub fn lean_in_ms(song: Song, step: Int, groove: Groove) -> F64 {
  song.ms_at(moment_in_song(groove, step)) - song.ms_at(step * ticks_per_step)
}

// The lowest and highest pitches that the piano's lane has room for.
pub data Compass { low: Int, high: Int }

// It's the same for the whole song, and at least an octave.
pub fn compass_of(song: Song) -> Compass {
  pitches = song.notes.filter(note => note.voice == :piano).map(note => Int(note.pitch))
  (low, high) = (pitches.min() else 60, pitches.max() else 60)
  spare = max(13 - (high - low), 0) / 2
  Compass { low: low - spare, high: high + spare }
}

// How far down the lane a pitch is, as a percentage.
pub fn Compass.depth(self, pitch: Int) -> F64 {
  F64((@high - pitch) * 1000 / (@high - @low)) / 10.0
}
