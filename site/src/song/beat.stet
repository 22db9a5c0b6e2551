// Where the events of a beat fall while its triplets are kept even.
import ../rules/groove { Groove }
import ./lilt { grains_per_tick, lilted_grain, nearest_saved_tick }
import ./midi { Division }
import ./stride { Stride }
import ./timing_rules { Span, exact_placed_grain, exact_saved_tick, span_of }
import ./triplets { Triplets }

// A beat's own step, and its "&".
pub type Beat { pub readonly first: Stride, pub readonly second: Stride }
  claim @first.step >= 0 and @first.step % 2 == 0
  claim @second.step == @first.step + 1 and @second.from == @first.to

pub fn Beat.new(first: Stride, groove: Groove) -> Beat {
  require first.step >= 0 and first.step % 2 == 0

  claim result.first == first and result.second == first.next(groove) and result.span().is_roomy()

  // While the feel stays the same, a beat that's played is the one that's drawn and saved.
  claim if first.is_on(groove) { result.span() == span_of(groove, first.step / 2) }

  Beat { first, second: first.next(groove) }
}

fn Beat.start(self, division: Division) -> Size { @first.step / 2 * division }

spec fn Beat.span(self) -> Span {
  Span { beat: @first.step / 2, from: @first.from, middle: @first.to, to: @second.to }
}

// A pin goes to its even place. Any other tick of its beat keeps its lilt, so far as that leaves it
// room from the pins on either side, and from the next beat.
pub fn Beat.grain_of(self, tick: Size, division: Division, triplets: Triplets) -> Int {
  claim result == @span().placed(tick, division, triplets)

  (start, swung) = (@start(division), @swung_grain(tick, division))
  if not triplets.has_pin_in(start, start + division) { return swung }
  (before, after) = triplets.pins_around(tick, start, start + division)
  earliest = @even_grain(before, division) + @room(before, tick, division)
  latest = @even_grain(after, division) - @room(tick, after, division)
  swung.clamp(earliest, latest)
}

// A quarter of the written distance between two ticks, or what an even beat gives if that's less.
fn Beat.room(self, earlier: Size, later: Size, division: Division) -> Int {
  claim result == @span().room(earlier, later, division)

  even = @even_grain(later, division) - @even_grain(earlier, division)
  min((later - earlier) * grains_per_tick / 4, even)
}

fn Beat.even_grain(self, tick: Size, division: Division) -> Int {
  claim result == @span().even(tick, division)

  @first.from * division + (tick - @start(division)) * (@second.to - @first.from)
}

fn Beat.swung_grain(self, tick: Size, division: Division) -> Int {
  claim result == @span().swung(tick, division)

  stride = if @first.reaches(tick, division) { @first } else { @second }
  stride.grain_of(tick, division)
}

// Where a tick of the song falls, if these triplets are kept even.
pub fn placed_grain(groove: Groove, tick: Size, division: Division, triplets: Triplets) -> Int {
  claim result == exact_placed_grain(groove, tick, division, triplets)

  if triplets.is_empty() { return lilted_grain(groove, tick, division) }
  beat = Beat(Stride.at(groove, tick / division * 2), groove)
  beat.grain_of(tick, division, triplets)
}

// The saved file's tick for it.
pub fn saved_tick(groove: Groove, tick: Size, division: Division, triplets: Triplets) -> Size {
  claim result == exact_saved_tick(groove, tick, division, triplets)

  nearest_saved_tick(placed_grain(groove, tick, division, triplets), division)
}
