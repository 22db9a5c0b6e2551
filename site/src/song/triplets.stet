// Finds a song's triplets.
import ./midi { Division }
import ./notes { Note }

// An edge is a tick at which any note starts or ends. A pin is an edge at which a triplet's note
// starts, or ends within its beat.
pub type Triplets { pub readonly pins: List<Size>, pub readonly edges: List<Size> }

pub const no_triplets = Triplets { pins: [], edges: [] }

pub fn Triplets.new(notes: [Note], division: Division) -> Triplets {
  // This has the thirds of a beat, counted from the song's start, on which each part starts a note.
  var struck = Set<(Int, Int)>()
  for note in notes {
    if 3 * note.start % division == 0 { struck.add((note.part, 3 * note.start / division)) }
  }

  var pins = Set<Size>(), edges = Set<Size>()
  for note in notes {
    edges.add(note.start)
    edges.add(note.end)
    if 3 * note.start % division != 0 { continue }
    beat = note.start / division
    if every third in 0..3 { struck.has((note.part, 3 * beat + third)) } {
      pins.add(note.start)
      if note.end / division == beat { pins.add(note.end) }
    }
  }

  Triplets { pins: pins.keys().sorted(), edges: edges.keys().sorted() }
}

pub fn Triplets.is_empty(self) -> Bool { @pins.is_empty() }

// The nearest pins at or before a tick and at or after it, looking no further than `from` and `to`.
pub fn Triplets.pins_around(self, tick: Size, from: Size, to: Size) -> (Size, Size) {
  next = @pins.partition_point(pin => pin < tick)
  if @pins.get(next) == tick { return (tick, tick) }
  before = if next > 0 { max(@pins[next - 1], from) } else { from }
  after = if next < @pins.size { min(@pins[next], to) } else { to }
  (before, after)
}

pub fn Triplets.edges_before(self, tick: Size) -> Int { @edges.partition_point(edge => edge < tick) }

// Numbers each pin and each stretch between two, in order of time.
pub fn Triplets.stretch_of(self, tick: Size) -> Int {
  @pins.partition_point(pin => pin < tick) + @pins.partition_point(pin => pin <= tick)
}
