// Says where events have to fall while triplets are kept even, and proves what follows from that.
// It's only for claims.
import ../rules/groove { Groove }
import ./lilt { exact_grain, no_tick_closes, refinement }
import ./midi { Division }
import ./triplets { Triplets }

// The groove's ticks at which a beat, its "&" and the next beat fall.
pub spec data Span { beat: Int, from: Int, middle: Int, to: Int }

pub spec fn span_of(groove: Groove, beat: Int) -> Span {
  claim result.is_roomy()

  Span {
    beat,
    from: 2000 * beat + lean(groove, 2 * beat),
    middle: 2000 * beat + 1000 + lean(groove, 2 * beat + 1),
    to: 2000 * beat + 2000 + lean(groove, 2 * beat + 2),
  }
}

spec fn lean(groove: Groove, step: Int) -> Int { groove.leans[step.floor_mod(8)] - groove.leans[0] }

pub spec fn Span.is_roomy(self) -> Bool { @middle - @from >= 150 and @to - @middle >= 150 }

// Like a step, a beat takes in the tick at its very end.
spec fn Span.has(self, tick: Int, division: Division) -> Bool {
  @beat * division <= tick <= @beat * division + division
}

// A tick's share of the way from this beat to the next.
pub spec fn Span.even(self, tick: Int, division: Division) -> Int {
  opaque

  @from * division + (tick - @beat * division) * (@to - @from)
}

// Its share of the way to the "&", or on from it.
pub spec fn Span.swung(self, tick: Int, division: Division) -> Int {
  opaque

  past = 2 * (tick - @beat * division) - division
  @middle * division + past * if past <= 0 { @middle - @from } else { @to - @middle }
}

spec fn Span.has_triplet(self, division: Division, triplets: Triplets) -> Bool {
  any pin in triplets.pins { @beat * division <= pin < @beat * division + division }
}

// A quarter of the written distance between two ticks, or what an even beat gives if that's less.
pub spec fn Span.room(self, earlier: Int, later: Int, division: Division) -> Int {
  min(500 * (later - earlier), @even(later, division) - @even(earlier, division))
}

// That's its lilt, which in a triplet's beat is held clear of the pins on either side.
pub spec fn Span.placed(self, tick: Int, division: Division, triplets: Triplets) -> Int {
  if not @has_triplet(division, triplets) { return @swung(tick, division) }
  before = triplets.pin_before(tick, @beat * division)
  after = triplets.pin_after(tick, @beat * division + division)
  earliest = @even(before, division) + @room(before, tick, division)
  latest = @even(after, division) - @room(tick, after, division)
  min(max(@swung(tick, division), earliest), latest)
}

pub spec fn exact_placed_grain(
  groove: Groove,
  tick: Int,
  division: Division,
  triplets: Triplets,
) -> Int {
  if triplets.pins.is_empty() {
    exact_grain(groove, tick, division)
  } else {
    span_of(groove, tick.floor_div(division)).placed(tick, division, triplets)
  }
}

// It's the nearest tick, and a half goes up.
pub spec fn exact_placed_tick(
  groove: Groove,
  tick: Int,
  division: Division,
  triplets: Triplets,
) -> Int {
  (exact_placed_grain(groove, tick, division, triplets) * refinement(division) + 1000).floor_div(
    2000
  )
}

// A tick moves by the leans of the beats on either side of it, each by how near it is to that beat.
spec fn exact_even_grain(groove: Groove, tick: Int, division: Division) -> Int {
  (beat, gone) = (tick.floor_div(division), tick.floor_mod(division))
  2000 * tick + (division - gone) * lean(groove, 2 * beat) + gone * lean(groove, 2 * beat + 2)
}

pub proof fn a_triplet_is_always_even(
  groove: Groove,
  tick: Size,
  division: Division,
  triplets: Triplets,
) {
  require triplets.pins.has(tick)

  claim exact_placed_grain(groove, tick, division, triplets)
    == exact_even_grain(groove, tick, division)

  a_span_follows_its_groove(groove, tick.floor_div(division), tick, division)
}

// An event goes by its tick alone, so this holds across tracks too.
pub proof fn events_are_never_reordered(
  groove: Groove,
  earlier: Size,
  later: Size,
  division: Division,
  triplets: Triplets,
) {
  require earlier <= later

  spec first = exact_placed_tick(groove, earlier, division, triplets)
  spec second = exact_placed_tick(groove, later, division, triplets)
  claim first <= second

  // With eight times the ticks, those that were apart stay apart.
  claim if earlier < later and division <= 4095 { first < second }

  no_placed_gap_closes(groove, earlier, later, division, triplets)
}

pub proof fn beats_stay_on_the_lilt(
  groove: Groove,
  beat: Size,
  division: Division,
  triplets: Triplets,
) {
  claim exact_placed_grain(groove, beat * division, division, triplets)
    == exact_grain(groove, beat * division, division)

  prove (beat * division).floor_div(division) == beat

  // Its even place and its lilt are the same.
  a_beat_keeps_its_ends(span_of(groove, beat), division, triplets)
}

pub proof fn a_beat_with_no_triplet_keeps_its_lilt(
  groove: Groove,
  tick: Size,
  division: Division,
  triplets: Triplets,
) {
  spec start = tick.floor_div(division) * division
  claim if not triplets.pins.any(pin => start <= pin < start + division) {
    exact_placed_grain(groove, tick, division, triplets) == exact_grain(groove, tick, division)
  }

  a_span_follows_its_groove(groove, tick.floor_div(division), tick, division)
}

// Whether a tick that's put at `grain` is on its own side of one that's kept even, and far enough
// from it.
spec fn is_clear_of(groove: Groove, grain: Int, tick: Int, mark: Int, division: Division) -> Bool {
  at = exact_even_grain(groove, mark, division)
  quarter = 500 * (tick - mark).abs()
  least = min(quarter, (exact_even_grain(groove, tick, division) - at).abs())
  (tick < mark or grain >= at + least) and (tick > mark or grain <= at - least)
}

// Whether it's clear of every pin in its beat, and of both the beat's ends.
spec fn is_clear(
  groove: Groove,
  grain: Int,
  tick: Int,
  division: Division,
  triplets: Triplets,
) -> Bool {
  start = tick.floor_div(division) * division
  every mark in start..=start + division {
    if mark == start or mark == start + division or any pin in triplets.pins { pin == mark } {
      is_clear_of(groove, grain, tick, mark, division)
    }
  }
}

// In a triplet's beat, a tick goes to the clear place that's nearest to its lilt.
pub proof fn the_rest_keeps_its_lilt_as_nearly_as_it_can(
  groove: Groove,
  tick: Size,
  elsewhere: Int,
  division: Division,
  triplets: Triplets,
) {
  require span_of(groove, tick.floor_div(division)).has_triplet(division, triplets)

  spec lilt = exact_grain(groove, tick, division)
  spec placed = exact_placed_grain(groove, tick, division, triplets)
  claim is_clear(groove, placed, tick, division, triplets)
  claim if is_clear(groove, elsewhere, tick, division, triplets) {
    (placed - lilt).abs() <= (elsewhere - lilt).abs()
  }

  spec beat = tick.floor_div(division)
  spec (span, start) = (span_of(groove, beat), beat * division)
  spec (before, after) =
    (triplets.pin_before(tick, start), triplets.pin_after(tick, start + division))
  a_span_follows_its_groove(groove, beat, tick, division)
  a_span_follows_its_groove(groove, beat, before, division)
  a_span_follows_its_groove(groove, beat, after, division)
  prove every mark in start..=start + division {
    if mark <= before or mark >= after { is_clear_of(groove, placed, tick, mark, division) }
  } by {
    a_span_follows_its_groove(groove, beat, mark, division)
    both_ways_leave_room(span, before, tick, division)
    both_ways_leave_room(span, tick, after, division)
    if mark <= before { both_ways_leave_room(span, mark, before, division) }
    if mark >= after { both_ways_leave_room(span, after, mark, division) }
  }
}

// This and the next hold of any beat that's played, so they do after a change of feel too.
pub proof fn a_beat_keeps_its_ends(span: Span, division: Division, triplets: Triplets) {
  require span.is_roomy()

  spec start = span.beat * division
  claim span.placed(start, division, triplets) == span.from * division
  claim span.placed(start + division, division, triplets) == span.to * division
}

pub proof fn a_beat_keeps_its_events_in_turn(
  span: Span,
  earlier: Int,
  later: Int,
  division: Division,
  triplets: Triplets,
) {
  require span.is_roomy()
    and span.has(earlier, division)
    and span.has(later, division)
    and earlier <= later

  claim span.placed(later, division, triplets) - span.placed(earlier, division, triplets)
    >= 300 * (later - earlier)

  spec (start, end) = (span.beat * division, span.beat * division + division)
  spec (first_before, first_after) =
    (triplets.pin_before(earlier, start), triplets.pin_after(earlier, end))
  spec (last_before, last_after) =
    (triplets.pin_before(later, start), triplets.pin_after(later, end))
  both_ways_leave_room(span, earlier, later, division)
  both_ways_leave_room(span, first_before, last_before, division)
  both_ways_leave_room(span, first_after, last_after, division)
  both_ways_leave_room(span, earlier, first_after, division)
  both_ways_leave_room(span, last_before, later, division)
}

// Any stretch of a song keeps at least 15% of its length.
pub proof fn no_placed_gap_closes(
  groove: Groove,
  earlier: Int,
  later: Int,
  division: Division,
  triplets: Triplets,
) {
  require earlier <= later

  claim exact_placed_grain(groove, later, division, triplets)
      - exact_placed_grain(groove, earlier, division, triplets)
    >= 300 * (later - earlier)

  decreases later - earlier

  if earlier < later {
    no_placed_gap_closes(groove, earlier, later - 1, division, triplets)
    no_placed_tick_closes(groove, later - 1, division, triplets)
  }
}

proof fn no_placed_tick_closes(groove: Groove, tick: Int, division: Division, triplets: Triplets) {
  claim exact_placed_grain(groove, tick + 1, division, triplets)
      - exact_placed_grain(groove, tick, division, triplets)
    >= 300

  spec beat = tick.floor_div(division)
  if triplets.pins.is_empty() {
    no_tick_closes(groove, tick, division)
  } else {
    a_beat_keeps_its_events_in_turn(span_of(groove, beat), tick, tick + 1, division, triplets)
    if tick + 1 < beat * division + division {
      prove (tick + 1).floor_div(division) == beat
    } else {
      prove tick + 1 == (beat + 1) * division and (tick + 1).floor_div(division) == beat + 1
      a_beat_keeps_its_ends(span_of(groove, beat), division, triplets)
      a_beat_keeps_its_ends(span_of(groove, beat + 1), division, triplets)
    }
  }
}

proof fn both_ways_leave_room(span: Span, earlier: Int, later: Int, division: Division) {
  require span.is_roomy() and earlier <= later

  spec (written, even) =
    (later - earlier, span.even(later, division) - span.even(earlier, division))
  claim even >= 300 * written
  claim if span.to - span.from >= 500 { even >= 500 * written } else { even <= 500 * written }
  claim span.swung(later, division) - span.swung(earlier, division) >= 300 * written
}

proof fn a_span_follows_its_groove(groove: Groove, beat: Int, tick: Int, division: Division) {
  require span_of(groove, beat).has(tick, division)

  claim span_of(groove, beat).swung(tick, division) == exact_grain(groove, tick, division)
  claim span_of(groove, beat).even(tick, division) == exact_even_grain(groove, tick, division)

  spec gone = tick - beat * division
  spec wholes = (tick.floor_div(division), tick.floor_mod(division))
  spec halves = ((2 * tick).floor_div(division), (2 * tick).floor_mod(division))
  if gone == division {
    prove wholes == (beat + 1, 0) and halves == (2 * beat + 2, 0)
  } else {
    prove wholes == (beat, gone)
    if 2 * gone >= division {
      prove halves == (2 * beat + 1, 2 * gone - division)
    } else {
      prove halves == (2 * beat, 2 * gone)
    }
  }
}
