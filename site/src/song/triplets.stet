// Finds a song's triplets.
import ./midi { Division }
import ./notes { Note }

// A pin is a tick at which a triplet's note starts, or ends within its beat.
pub type Triplets { pub readonly pins: List<Size> }
  claim is_ascending(@pins)

spec fn is_ascending(ticks: [Size]) -> Bool {
  every later in 0..ticks.size {
    every earlier in 0..later { ticks[earlier] < ticks[later] }
  }
}

pub const no_triplets = Triplets { pins: [] }

pub fn Triplets.new(notes: [Note], division: Division) -> Triplets {
  claim every tick: Size {
    result.pins.has(tick) == any note in notes { is_pinned_by(note, tick, notes, division) }
  }

  // This has the sixths of a beat, counted from the song's start, on which each part starts a note.
  var struck = Set<(Int, Int)>()
  for at, note in notes {
    invariant every part: Int, sixth: Int {
      struck.has((part, sixth)) == strikes(notes[..at], part, sixth, division)
    }

    if 6 * note.start % division == 0 { struck.add((note.part, 6 * note.start / division)) }
  }

  var pins = Set<Size>()
  for at, note in notes {
    invariant every tick: Size {
      pins.has(tick) == any done in notes[..at] { is_pinned_by(done, tick, notes, division) }
    }

    if belongs_to_triplet(note, struck, notes, division) {
      pins.add(note.start)
      if note.end / division == note.start / division { pins.add(note.end) }
    }
  }

  Triplets { pins: in_order(pins) }
}

// A note on a third of its beat needs all three thirds struck, and one on another sixth all six.
fn belongs_to_triplet(
  note: Note,
  struck: Set<(Int, Int)>,
  notes: [Note],
  division: Division,
) -> Bool {
  proved require every part: Int, sixth: Int {
    struck.has((part, sixth)) == strikes(notes, part, sixth, division)
  }

  claim result == is_in_triplet(note, notes, division)

  if 6 * note.start % division != 0 { return false }
  (first, is_on_third) = (6 * (note.start / division), 3 * note.start % division == 0)
  every sixth in 0..6 {
    (is_on_third and sixth % 2 == 1) or struck.has((note.part, first + sixth))
  }
}

fn in_order(ticks: Set<Size>) -> List<Size> {
  claim is_ascending(result)
  claim every tick: Size { result.has(tick) == ticks.has(tick) }

  ticks.keys().sorted()
}

// Whether a part starts a note just this many sixths of a beat into the song.
spec fn strikes(notes: [Note], part: Int, sixths: Int, division: Division) -> Bool {
  any note in notes { note.part == part and 6 * note.start == sixths * division }
}

// Whether a note's part starts a note on this sixth of its beat, and on every other one after it.
spec fn has_three_from(sixth: Int, note: Note, notes: [Note], division: Division) -> Bool {
  first = 6 * (note.start / division) + sixth
  strikes(notes, note.part, first, division)
    and strikes(notes, note.part, first + 2, division)
    and strikes(notes, note.part, first + 4, division)
}

spec fn is_in_triplet(note: Note, notes: [Note], division: Division) -> Bool {
  opaque

  has_three_from(0, note, notes, division)
    and (3 * note.start % division == 0
      or (6 * note.start % division == 0 and has_three_from(1, note, notes, division)))
}

spec fn is_pinned_by(note: Note, tick: Size, notes: [Note], division: Division) -> Bool {
  is_in_triplet(note, notes, division)
    and (tick == note.start or (tick == note.end and note.end / division == note.start / division))
}

pub fn Triplets.is_empty(self) -> Bool { @pins.is_empty() }

pub fn Triplets.has_pin_in(self, from: Size, to: Size) -> Bool {
  claim result == any pin in @pins { from <= pin < to }

  @pins.get(@pins.partition_point(pin => pin < from)) is some(next) and next < to
}

// The nearest pins at or before a tick and at or after it, looking no further than `from` and `to`.
pub fn Triplets.pins_around(self, tick: Size, from: Size, to: Size) -> (Size, Size) {
  require from <= tick <= to

  claim result.0 == @pin_before(tick, from) and result.1 == @pin_after(tick, to)

  next = @pins.partition_point(pin => pin < tick)
  if @pins.get(next) == tick { return (tick, tick) }
  before = if next > 0 { max(@pins[next - 1], from) } else { from }
  after = if next < @pins.size { min(@pins[next], to) } else { to }
  (before, after)
}

pub spec fn Triplets.pin_before(self, tick: Int, from: Int) -> Int {
  claim result <= tick and (tick < from or from <= result)
  claim result <= from or any pin in @pins { pin == result }
  claim every pin in @pins { pin > tick or pin <= result }

  decreases tick - from

  if tick <= from or any pin in @pins { pin == tick } { tick } else { @pin_before(tick - 1, from) }
}

pub spec fn Triplets.pin_after(self, tick: Int, to: Int) -> Int {
  claim result >= tick and (tick > to or to >= result)
  claim result >= to or any pin in @pins { pin == result }
  claim every pin in @pins { pin < tick or pin >= result }

  decreases to - tick

  if tick >= to or any pin in @pins { pin == tick } { tick } else { @pin_after(tick + 1, to) }
}

// Numbers each pin and each stretch between two, in order of time.
pub fn Triplets.stretch_of(self, tick: Size) -> Int {
  @pins.partition_point(pin => pin < tick) + @pins.partition_point(pin => pin <= tick)
}
