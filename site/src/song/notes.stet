// A song's notes, each with its end.
import ../rules/pattern { Voice }
import ./midi { Midi, Track }

// Each channel of each track is a `part`, with a number of its own.
pub data Note { start: Size, end: Size, part: Int, voice: Voice, pitch: u8, velocity: u8 }

// They're in order of their starts.
pub fn notes_of(file: Midi) -> List<Note> {
  var notes = List<Note>()
  for number, track in file.tracks { add_notes(edit notes, track, number) }
  notes.sort_by(note => note.start)
  notes
}

fn add_notes(edit notes: List<Note>, track: Track, number: Int) {
  // For each key of each channel, this has the positions of the notes that are waiting for an end.
  var held = Map<Int, Deque<Int>>()
  for event in track.events {
    :channel(status, pitch, some(velocity)) = event.message else continue
    channel = Int(status % 16) + 1
    place = channel * 128 + pitch
    if event.message.starts_note() {
      held.get_or_insert(place, Deque()).push_back(notes.size)
      (part, voice) = (number * 16 + channel, voice_of(channel, pitch))
      notes.push(Note { start: event.tick, end: track.end, part, voice, pitch, velocity })
    } else if status < 0xa0 {
      if held.get_or_insert(place, Deque()).pop_front() is some(oldest) {
        notes[oldest].end = event.tick
      }
    }
  }
}

table voice_of(channel: Int, pitch: u8) -> Voice {
  10 | 35..=36 => :stomp
  10 | 37..=40 => :brush
  10 | _       => :cymbal
  _  | _       => :piano
}
