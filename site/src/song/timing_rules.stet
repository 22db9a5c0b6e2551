// Says where a song's events have to fall, apart from the code that puts them there. It's only for
// claims, and promises.stet proves what follows from it.
import ../rules/groove { Groove }
import ./lilt { refinement }
import ./midi { Division }
import ./triplets { Triplets }

// A tick moves by the leans of the steps on either side of it, each by how near it is to that step.
pub spec fn exact_grain(groove: Groove, tick: Int, division: Division) -> Int {
  (step, gone) = ((2 * tick).floor_div(division), (2 * tick).floor_mod(division))
  lean = groove.leans[step.floor_mod(8)] - groove.leans[0]
  next_lean = groove.leans[(step + 1).floor_mod(8)] - groove.leans[0]
  2000 * tick + (division - gone) * lean + gone * next_lean
}

// A tick moves by the leans of the beats on either side of it, each by how near it is to that beat.
pub spec fn exact_even_grain(groove: Groove, tick: Int, division: Division) -> Int {
  (beat, gone) = (tick.floor_div(division), tick.floor_mod(division))
  2000 * tick + (division - gone) * lean(groove, 2 * beat) + gone * lean(groove, 2 * beat + 2)
}

// The groove's ticks at which a beat, its "&" and the next beat fall.
pub spec data Span { beat: Int, from: Int, middle: Int, to: Int }

pub spec fn span_of(groove: Groove, beat: Int) -> Span {
  claim result.is_roomy()

  Span {
    beat,
    from: 2000 * beat + lean(groove, 2 * beat),
    middle: 2000 * beat + 1000 + lean(groove, 2 * beat + 1),
    to: 2000 * beat + 2000 + lean(groove, 2 * beat + 2),
  }
}

spec fn lean(groove: Groove, step: Int) -> Int { groove.leans[step.floor_mod(8)] - groove.leans[0] }

pub spec fn Span.is_roomy(self) -> Bool { @middle - @from >= 150 and @to - @middle >= 150 }

// Like a step, a beat takes in the tick at its very end.
pub spec fn Span.has(self, tick: Int, division: Division) -> Bool {
  @beat * division <= tick <= @beat * division + division
}

// A tick's share of the way from this beat to the next.
pub spec fn Span.even(self, tick: Int, division: Division) -> Int {
  opaque

  @from * division + (tick - @beat * division) * (@to - @from)
}

// Its share of the way to the "&", or on from it.
pub spec fn Span.swung(self, tick: Int, division: Division) -> Int {
  opaque

  past = 2 * (tick - @beat * division) - division
  @middle * division + past * if past <= 0 { @middle - @from } else { @to - @middle }
}

pub spec fn Span.has_triplet(self, division: Division, triplets: Triplets) -> Bool {
  any pin in triplets.pins { @beat * division <= pin < @beat * division + division }
}

// A quarter of the written distance between two ticks, or what an even beat gives if that's less.
pub spec fn Span.room(self, earlier: Int, later: Int, division: Division) -> Int {
  min(500 * (later - earlier), @even(later, division) - @even(earlier, division))
}

// That's its lilt, which in a triplet's beat is held clear of the pins on either side.
pub spec fn Span.placed(self, tick: Int, division: Division, triplets: Triplets) -> Int {
  if not @has_triplet(division, triplets) { return @swung(tick, division) }
  before = triplets.pin_before(tick, @beat * division)
  after = triplets.pin_after(tick, @beat * division + division)
  earliest = @even(before, division) + @room(before, tick, division)
  latest = @even(after, division) - @room(tick, after, division)
  min(max(@swung(tick, division), earliest), latest)
}

pub spec fn exact_placed_grain(
  groove: Groove,
  tick: Int,
  division: Division,
  triplets: Triplets,
) -> Int {
  if triplets.pins.is_empty() {
    exact_grain(groove, tick, division)
  } else {
    span_of(groove, tick.floor_div(division)).placed(tick, division, triplets)
  }
}

// It's the nearest tick, and a half goes up.
pub spec fn exact_saved_tick(
  groove: Groove,
  tick: Int,
  division: Division,
  triplets: Triplets,
) -> Int {
  (exact_placed_grain(groove, tick, division, triplets) * refinement(division) + 1000).floor_div(
    2000
  )
}
