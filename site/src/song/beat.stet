// Where a beat's notes start and end while its triplets are kept even.
import ../rules/groove { Groove }
import ./lilt { grains_per_tick, lilted_grain, nearest_tick }
import ./midi { Division }
import ./stride { Stride }
import ./triplets { Triplets }

// An edge that has to give way stays this many grains from the next, which is one of the saved
// file's finer ticks.
const least_room = grains_per_tick / 8

// A beat's own step, and its "&".
pub type Beat { pub readonly first: Stride, pub readonly second: Stride }

pub fn Beat.new(first: Stride, groove: Groove) -> Beat {
  Beat { first, second: first.next(groove) }
}

fn Beat.start(self, division: Division) -> Size { @first.step / 2 * division }

// A pin goes to its even place. Any other tick keeps its lilt, so far as that leaves it between
// the pins on either side, with room for the edges on the way.
pub fn Beat.grain_of(self, tick: Size, division: Division, triplets: Triplets) -> Int {
  start = @start(division)
  (before, after) = triplets.pins_around(tick, start, start + division)
  rank = triplets.edges_before(tick)
  earliest = @even_grain(before, division) + least_room * (rank - triplets.edges_before(before))
  latest = @even_grain(after, division) - least_room * (triplets.edges_before(after) - rank)
  @swung_grain(tick, division).clamp(earliest, latest)
}

fn Beat.even_grain(self, tick: Size, division: Division) -> Int {
  @first.from * division + (tick - @start(division)) * (@second.to - @first.from)
}

fn Beat.swung_grain(self, tick: Size, division: Division) -> Int {
  stride = if @first.reaches(tick, division) { @first } else { @second }
  stride.grain_of(tick, division)
}

// Where a note's start or end falls, if these triplets are kept even.
pub fn note_grain(groove: Groove, tick: Size, division: Division, triplets: Triplets) -> Int {
  if triplets.is_empty() { return lilted_grain(groove, tick, division) }
  Beat(Stride.at(groove, tick / division * 2), groove).grain_of(tick, division, triplets)
}

// The saved file's tick for it.
pub fn note_tick(groove: Groove, tick: Size, division: Division, triplets: Triplets) -> Size {
  nearest_tick(note_grain(groove, tick, division, triplets), division)
}
