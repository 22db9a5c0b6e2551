// Finds a song's triplets.
import ./midi { Division }
import ./notes { Note }

// An edge is a tick at which any note starts or ends. A pin is an edge at which a triplet's note
// starts, or ends within its beat.
pub type Triplets { pub readonly pins: List<Size>, pub readonly edges: List<Size> }

pub fn Triplets.new(notes: [Note], division: Division) -> Triplets {
  // This has the thirds of a beat, counted from the song's start, on which each part starts a note.
  var struck = Set<(Int, Int)>()
  for note in notes {
    if 3 * note.start % division == 0 { struck.add((note.part, 3 * note.start / division)) }
  }

  var pins = Set<Size>(), edges = Set<Size>()
  for note in notes {
    edges.add(note.start)
    edges.add(note.end)
    if 3 * note.start % division != 0 { continue }
    beat = note.start / division
    if every third in 0..3 { struck.has((note.part, 3 * beat + third)) } {
      pins.add(note.start)
      if note.end / division == beat { pins.add(note.end) }
    }
  }

  Triplets { pins: pins.keys().sorted(), edges: edges.keys().sorted() }
}

pub fn Triplets.is_empty(self) -> Bool { @pins.is_empty() }
