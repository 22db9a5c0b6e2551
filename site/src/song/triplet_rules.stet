// Says where notes have to fall while triplets are kept even, and proves what follows from that.
// It's only for claims.
import ../rules/groove { Groove }
import ./lilt { exact_grain, no_gap_closes, refinement }
import ./midi { Division }
import ./triplets { Triplets, edges_are_counted_once }

// The groove's ticks at which a beat, its "&" and the next beat fall.
pub spec data Span { beat: Int, from: Int, middle: Int, to: Int }

pub spec fn span_of(groove: Groove, beat: Int) -> Span {
  claim result.is_roomy()

  Span {
    beat,
    from: 2000 * beat + lean(groove, 2 * beat),
    middle: 2000 * beat + 1000 + lean(groove, 2 * beat + 1),
    to: 2000 * beat + 2000 + lean(groove, 2 * beat + 2),
  }
}

spec fn lean(groove: Groove, step: Int) -> Int { groove.leans[step.floor_mod(8)] - groove.leans[0] }

pub spec fn Span.is_roomy(self) -> Bool { @middle - @from >= 150 and @to - @middle >= 150 }

// Like a step, a beat takes in the tick at its very end.
spec fn Span.has(self, tick: Int, division: Division) -> Bool {
  @beat * division <= tick <= @beat * division + division
}

// A tick's share of the way from this beat to the next.
pub spec fn Span.even(self, tick: Int, division: Division) -> Int {
  opaque

  @from * division + (tick - @beat * division) * (@to - @from)
}

// Its share of the way to the "&", or on from it.
pub spec fn Span.swung(self, tick: Int, division: Division) -> Int {
  opaque

  past = 2 * (tick - @beat * division) - division
  @middle * division + past * if past <= 0 { @middle - @from } else { @to - @middle }
}

// That's its lilt, held between the pins on either side with 250 grains for each edge on the way.
pub spec fn Span.placed(self, tick: Int, division: Division, triplets: Triplets) -> Int {
  before = triplets.pin_before(tick, @beat * division)
  after = triplets.pin_after(tick, @beat * division + division)
  earliest = @even(before, division) + 250 * (triplets.rank(tick) - triplets.rank(before))
  latest = @even(after, division) - 250 * (triplets.rank(after) - triplets.rank(tick))
  min(max(@swung(tick, division), earliest), latest)
}

pub spec fn exact_note_grain(
  groove: Groove,
  tick: Int,
  division: Division,
  triplets: Triplets,
) -> Int {
  if triplets.pins.is_empty() {
    exact_grain(groove, tick, division)
  } else {
    span_of(groove, tick.floor_div(division)).placed(tick, division, triplets)
  }
}

// It's the nearest tick, and a half goes up.
pub spec fn exact_note_tick(
  groove: Groove,
  tick: Int,
  division: Division,
  triplets: Triplets,
) -> Int {
  (exact_note_grain(groove, tick, division, triplets) * refinement(division) + 1000).floor_div(2000)
}

// A tick moves by the leans of the beats on either side of it, each by how near it is to that beat.
spec fn exact_even_grain(groove: Groove, tick: Int, division: Division) -> Int {
  (beat, gone) = (tick.floor_div(division), tick.floor_mod(division))
  2000 * tick + (division - gone) * lean(groove, 2 * beat) + gone * lean(groove, 2 * beat + 2)
}

pub proof fn a_triplet_is_always_even(
  groove: Groove,
  tick: Size,
  division: Division,
  triplets: Triplets,
) {
  require triplets.pins.has(tick)

  claim exact_note_grain(groove, tick, division, triplets)
    == exact_even_grain(groove, tick, division)

  a_span_follows_its_groove(groove, tick.floor_div(division), tick, division)
}

// A note's start or end goes by its tick alone, so this holds across tracks too.
pub proof fn notes_are_never_reordered(
  groove: Groove,
  earlier: Size,
  later: Size,
  division: Division,
  triplets: Triplets,
) {
  require earlier <= later

  spec first = exact_note_tick(groove, earlier, division, triplets)
  spec second = exact_note_tick(groove, later, division, triplets)
  claim first <= second

  // With eight times the ticks, those that were apart stay apart.
  claim if earlier < later and triplets.edges.has(earlier) and division <= 4095 { first < second }

  edges_are_counted_once(triplets, earlier, later)
  every_edge_has_room(groove, earlier, later, division, triplets)
}

pub proof fn beats_stay_on_the_lilt(
  groove: Groove,
  beat: Size,
  division: Division,
  triplets: Triplets,
) {
  claim exact_note_grain(groove, beat * division, division, triplets)
    == exact_grain(groove, beat * division, division)

  prove (beat * division).floor_div(division) == beat

  a_beat_keeps_its_ends(span_of(groove, beat), division, triplets)
}

// Whether an edge's lilt would take it past a pin, or within an eighth of a tick of it.
spec fn crowds(groove: Groove, edge: Int, pin: Int, division: Division) -> Bool {
  lead = exact_even_grain(groove, pin, division) - exact_grain(groove, edge, division)
  (edge < pin and lead < 250) or (edge > pin and lead > -250)
}

// An edge only gives way if it would crowd a pin, or if one on the way to that pin would.
pub proof fn the_rest_keeps_its_lilt(
  groove: Groove,
  tick: Size,
  division: Division,
  triplets: Triplets,
) {
  require triplets.edges.has(tick) and not triplets.pins.has(tick)
  require every pin in triplets.pins {
    every edge in triplets.edges {
      if (tick <= edge < pin or pin < edge <= tick) and not triplets.pins.has(edge) {
        not crowds(groove, edge, pin, division)
      }
    }
  }

  claim exact_note_grain(groove, tick, division, triplets) == exact_grain(groove, tick, division)

  spec beat = tick.floor_div(division)
  spec (span, start) = (span_of(groove, beat), beat * division)
  spec (before, after) =
    (triplets.pin_before(tick, start), triplets.pin_after(tick, start + division))
  a_span_follows_its_groove(groove, beat, tick, division)
  both_ways_meet_on_the_beat(span, division)
  prove span.swung(tick, division)
      >= span.even(before, division) + 250 * (triplets.rank(tick) - triplets.rank(before)) by {
    if before == start {
      both_ways_leave_room(span, start, tick, division, triplets)
    } else {
      // The edge that's next to the pin is clear of it, and the lilt leaves room for the others.
      spec nearest = triplets.edges[triplets.rank(before) + 1]
      prove before < nearest <= tick and triplets.rank(nearest) == triplets.rank(before) + 1
      prove not triplets.pins.has(nearest)
      prove not crowds(groove, nearest, before, division)
      both_ways_leave_room(span, nearest, tick, division, triplets)
      a_span_follows_its_groove(groove, beat, nearest, division)
      a_span_follows_its_groove(groove, beat, before, division)
    }
  }

  prove span.swung(tick, division)
      <= span.even(after, division) - 250 * (triplets.rank(after) - triplets.rank(tick)) by {
    if after == start + division {
      both_ways_leave_room(span, tick, after, division, triplets)
    } else {
      spec nearest = triplets.edges[triplets.rank(after) - 1]
      prove tick <= nearest < after and triplets.rank(nearest) == triplets.rank(after) - 1
      prove not triplets.pins.has(nearest)
      prove not crowds(groove, nearest, after, division)
      both_ways_leave_room(span, tick, nearest, division, triplets)
      a_span_follows_its_groove(groove, beat, nearest, division)
      a_span_follows_its_groove(groove, beat, after, division)
    }
  }
}

// This and the next hold of any beat that's played, so they do after a change of feel too.
pub proof fn a_beat_keeps_its_ends(span: Span, division: Division, triplets: Triplets) {
  require span.is_roomy()

  spec start = span.beat * division
  claim span.placed(start, division, triplets) == span.from * division
  claim span.placed(start + division, division, triplets) == span.to * division

  both_ways_leave_room(span, start, triplets.pin_after(start, start + division), division, triplets)
}

pub proof fn a_beat_keeps_its_notes_in_turn(
  span: Span,
  earlier: Int,
  later: Int,
  division: Division,
  triplets: Triplets,
) {
  require span.is_roomy()
    and span.has(earlier, division)
    and span.has(later, division)
    and earlier <= later

  claim span.placed(later, division, triplets) - span.placed(earlier, division, triplets)
    >= 250 * (triplets.rank(later) - triplets.rank(earlier))

  spec (start, end) = (span.beat * division, span.beat * division + division)
  both_ways_leave_room(span, earlier, later, division, triplets)
  both_ways_leave_room(
    span,
    triplets.pin_before(earlier, start),
    triplets.pin_before(later, start),
    division,
    triplets,
  )
  both_ways_leave_room(
    span,
    triplets.pin_after(earlier, end),
    triplets.pin_after(later, end),
    division,
    triplets,
  )
}

proof fn every_edge_has_room(
  groove: Groove,
  earlier: Int,
  later: Int,
  division: Division,
  triplets: Triplets,
) {
  require earlier <= later

  claim exact_note_grain(groove, later, division, triplets)
      - exact_note_grain(groove, earlier, division, triplets)
    >= 250 * (triplets.rank(later) - triplets.rank(earlier))

  decreases later - earlier

  if earlier < later {
    every_edge_has_room(groove, earlier, later - 1, division, triplets)
    one_edge_has_room(groove, later - 1, division, triplets)
  }
}

proof fn one_edge_has_room(groove: Groove, tick: Int, division: Division, triplets: Triplets) {
  claim exact_note_grain(groove, tick + 1, division, triplets)
      - exact_note_grain(groove, tick, division, triplets)
    >= 250 * (triplets.rank(tick + 1) - triplets.rank(tick))

  spec beat = tick.floor_div(division)
  if triplets.pins.is_empty() {
    no_gap_closes(groove, tick, tick + 1, division)
  } else {
    a_beat_keeps_its_notes_in_turn(span_of(groove, beat), tick, tick + 1, division, triplets)
    if tick + 1 < beat * division + division {
      prove (tick + 1).floor_div(division) == beat
    } else {
      prove tick + 1 == (beat + 1) * division and (tick + 1).floor_div(division) == beat + 1
      a_beat_keeps_its_ends(span_of(groove, beat), division, triplets)
      a_beat_keeps_its_ends(span_of(groove, beat + 1), division, triplets)
    }
  }
}

proof fn both_ways_leave_room(
  span: Span,
  earlier: Int,
  later: Int,
  division: Division,
  triplets: Triplets,
) {
  require span.is_roomy() and earlier <= later

  spec room = 250 * (triplets.rank(later) - triplets.rank(earlier))
  claim span.even(later, division) - span.even(earlier, division) >= room
  claim span.swung(later, division) - span.swung(earlier, division) >= room

  edges_are_counted_once(triplets, earlier, later)
}

proof fn both_ways_meet_on_the_beat(span: Span, division: Division) {
  spec (start, end) = (span.beat * division, span.beat * division + division)
  claim span.even(start, division) == span.swung(start, division) == span.from * division
  claim span.even(end, division) == span.swung(end, division) == span.to * division
}

proof fn a_span_follows_its_groove(groove: Groove, beat: Int, tick: Int, division: Division) {
  require beat * division <= tick < beat * division + division

  claim span_of(groove, beat).swung(tick, division) == exact_grain(groove, tick, division)
  claim span_of(groove, beat).even(tick, division) == exact_even_grain(groove, tick, division)

  spec gone = tick - beat * division
  prove (tick.floor_div(division), tick.floor_mod(division)) == (beat, gone)
  spec halves = ((2 * tick).floor_div(division), (2 * tick).floor_mod(division))
  if 2 * gone >= division { prove halves == (2 * beat + 1, 2 * gone - division) }
}
