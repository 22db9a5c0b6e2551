// What README.md promises of a song's timing. It's only for claims, and nothing here is built.
//
// Each `pub proof fn` is a promise. The private ones, at the end, are only steps toward those.
// The promises reach the page through the claims on the code: `moved` in lending.stet, and
// `Beat.grain_of` and `placed_grain` in beat.stet, each claim to give what timing_rules.stet says.
//
// Three more promises are about one function or type each, and stand on it: `lend` keeps every
// event, `Triplets.new` finds just the triplets, and no `Stride` is crushed or moves a bar line.
import ../rules/groove { Groove }
import ./lending { moved }
import ./lilt { refinement }
import ./midi { Division, Event }
import ./stride { Stride }
import ./timing_rules {
  Span, exact_even_grain, exact_grain, exact_placed_grain, exact_saved_tick, span_of,
}
import ./triplets { Triplets }

// Promises about what's saved

pub proof fn with_no_triplets_all_keep_their_lilt(
  groove: Groove,
  tick: Size,
  division: Division,
  triplets: Triplets,
) {
  require triplets.is_empty()

  // It's the nearest tick, and a half goes up.
  spec saved = exact_saved_tick(groove, tick, division, triplets)
  claim -1000 < 2000 * saved - exact_grain(groove, tick, division) * refinement(division) <= 1000
}

// An event goes by its tick alone, so this holds across tracks too.
pub proof fn events_are_never_reordered(
  groove: Groove,
  earlier: Size,
  later: Size,
  division: Division,
  triplets: Triplets,
) {
  require earlier <= later

  spec first = exact_saved_tick(groove, earlier, division, triplets)
  spec second = exact_saved_tick(groove, later, division, triplets)
  claim first <= second

  // With eight times the ticks, those that were apart stay apart.
  claim if earlier < later and division <= 4095 { first < second }

  no_placed_gap_closes(groove, earlier, later, division, triplets)
}

// Any stretch of a song keeps at least 15% of its length.
pub proof fn no_placed_gap_closes(
  groove: Groove,
  earlier: Int,
  later: Int,
  division: Division,
  triplets: Triplets,
) {
  require earlier <= later

  claim exact_placed_grain(groove, later, division, triplets)
      - exact_placed_grain(groove, earlier, division, triplets)
    >= 300 * (later - earlier)

  decreases later - earlier

  if earlier < later {
    no_placed_gap_closes(groove, earlier, later - 1, division, triplets)
    no_placed_tick_closes(groove, later - 1, division, triplets)
  }
}

// This holds of notes, pedals, lyrics and the like, in one track or in two.
pub proof fn events_keep_their_order_and_their_room(
  groove: Groove,
  one: Event,
  other: Event,
  division: Division,
  triplets: Triplets,
) {
  require one.message is not :tempo(_) and other.message is not :tempo(_) and one.tick <= other.tick

  claim if moved(groove, one, division, triplets) returns first {
    if moved(groove, other, division, triplets) returns second {
      (written, saved) = ((other.tick - one.tick) * refinement(division), second.tick - first.tick)

      // Those that were together stay so. Any others keep 15% of their gap, to the nearest tick.
      if written == 0 { saved == 0 } else { 100 * (saved + 1) > 15 * written }
    }
  }

  no_placed_gap_closes(groove, one.tick, other.tick, division, triplets)
}

// `triplets` may be empty, so this says too that no feel moves one.
pub proof fn no_triplet_moves_a_bar_line(
  groove: Groove,
  event: Event,
  bar: Size,
  division: Division,
  triplets: Triplets,
) {
  require event.tick == bar * 4 * division

  claim if moved(groove, event, division, triplets) returns saved {
    saved.tick == event.tick * refinement(division)
  }

  beats_stay_on_the_lilt(groove, bar * 4, division, triplets)
}

// Promises about triplets that are kept even

pub proof fn a_triplet_is_always_even(
  groove: Groove,
  tick: Size,
  division: Division,
  triplets: Triplets,
) {
  require triplets.pins.has(tick)

  claim exact_placed_grain(groove, tick, division, triplets)
    == exact_even_grain(groove, tick, division)

  a_span_follows_its_groove(groove, tick.floor_div(division), tick, division)
}

pub proof fn beats_stay_on_the_lilt(
  groove: Groove,
  beat: Size,
  division: Division,
  triplets: Triplets,
) {
  claim exact_placed_grain(groove, beat * division, division, triplets)
    == exact_grain(groove, beat * division, division)

  prove (beat * division).floor_div(division) == beat

  // Its even place and its lilt are the same.
  a_beat_keeps_its_ends(span_of(groove, beat), division, triplets)
}

pub proof fn a_beat_with_no_triplet_keeps_its_lilt(
  groove: Groove,
  tick: Size,
  division: Division,
  triplets: Triplets,
) {
  spec start = tick.floor_div(division) * division
  claim if not triplets.pins.any(pin => start <= pin < start + division) {
    exact_placed_grain(groove, tick, division, triplets) == exact_grain(groove, tick, division)
  }

  a_span_follows_its_groove(groove, tick.floor_div(division), tick, division)
}

// Whether a tick that's put at `grain` is on its own side of one that's kept even, and far enough
// from it.
spec fn is_clear_of(groove: Groove, grain: Int, tick: Int, mark: Int, division: Division) -> Bool {
  at = exact_even_grain(groove, mark, division)
  quarter = 500 * (tick - mark).abs()
  least = min(quarter, (exact_even_grain(groove, tick, division) - at).abs())
  (tick < mark or grain >= at + least) and (tick > mark or grain <= at - least)
}

// Whether it's clear of every pin in its beat, and of both the beat's ends.
spec fn is_clear(
  groove: Groove,
  grain: Int,
  tick: Int,
  division: Division,
  triplets: Triplets,
) -> Bool {
  start = tick.floor_div(division) * division
  every mark in start..=start + division {
    if mark == start or mark == start + division or any pin in triplets.pins { pin == mark } {
      is_clear_of(groove, grain, tick, mark, division)
    }
  }
}

// In a triplet's beat, a tick goes to the clear place that's nearest to its lilt.
pub proof fn the_rest_keeps_its_lilt_as_nearly_as_it_can(
  groove: Groove,
  tick: Size,
  elsewhere: Int,
  division: Division,
  triplets: Triplets,
) {
  require span_of(groove, tick.floor_div(division)).has_triplet(division, triplets)

  spec lilt = exact_grain(groove, tick, division)
  spec placed = exact_placed_grain(groove, tick, division, triplets)
  claim is_clear(groove, placed, tick, division, triplets)
  claim if is_clear(groove, elsewhere, tick, division, triplets) {
    (placed - lilt).abs() <= (elsewhere - lilt).abs()
  }

  spec beat = tick.floor_div(division)
  spec (span, start) = (span_of(groove, beat), beat * division)
  spec (before, after) =
    (triplets.pin_before(tick, start), triplets.pin_after(tick, start + division))
  a_span_follows_its_groove(groove, beat, tick, division)
  a_span_follows_its_groove(groove, beat, before, division)
  a_span_follows_its_groove(groove, beat, after, division)
  prove every mark in start..=start + division {
    if mark <= before or mark >= after { is_clear_of(groove, placed, tick, mark, division) }
  } by {
    a_span_follows_its_groove(groove, beat, mark, division)
    both_ways_leave_room(span, before, tick, division)
    both_ways_leave_room(span, tick, after, division)
    if mark <= before { both_ways_leave_room(span, mark, before, division) }
    if mark >= after { both_ways_leave_room(span, after, mark, division) }
  }
}

// Promises about what's played, however the feel changes

pub proof fn a_step_keeps_its_notes_in_turn(
  stride: Stride,
  earlier: Size,
  later: Size,
  division: Division,
) {
  require stride.step * division <= 2 * earlier < 2 * later <= (stride.step + 1) * division

  claim stride.from * division <= stride.grain_of(earlier, division)
  claim stride.grain_of(earlier, division) < stride.grain_of(later, division)
  claim stride.grain_of(later, division) <= stride.to * division
}

pub proof fn what_is_heard_is_what_is_saved(
  stride: Stride,
  groove: Groove,
  tick: Size,
  division: Division,
) {
  require stride.is_on(groove)
  require stride.step * division <= 2 * tick <= (stride.step + 1) * division

  claim stride.grain_of(tick, division) == exact_grain(groove, tick, division)
}

// This and the next hold of any beat that's played, so they do after a change of feel too.
pub proof fn a_beat_keeps_its_ends(span: Span, division: Division, triplets: Triplets) {
  require span.is_roomy()

  spec start = span.beat * division
  claim span.placed(start, division, triplets) == span.from * division
  claim span.placed(start + division, division, triplets) == span.to * division
}

pub proof fn a_beat_keeps_its_events_in_turn(
  span: Span,
  earlier: Int,
  later: Int,
  division: Division,
  triplets: Triplets,
) {
  require span.is_roomy()
    and span.has(earlier, division)
    and span.has(later, division)
    and earlier <= later

  claim span.placed(later, division, triplets) - span.placed(earlier, division, triplets)
    >= 300 * (later - earlier)

  spec (start, end) = (span.beat * division, span.beat * division + division)
  spec (first_before, first_after) =
    (triplets.pin_before(earlier, start), triplets.pin_after(earlier, end))
  spec (last_before, last_after) =
    (triplets.pin_before(later, start), triplets.pin_after(later, end))
  both_ways_leave_room(span, earlier, later, division)
  both_ways_leave_room(span, first_before, last_before, division)
  both_ways_leave_room(span, first_after, last_after, division)
  both_ways_leave_room(span, earlier, first_after, division)
  both_ways_leave_room(span, last_before, later, division)
}

// Steps toward the promises

proof fn no_tick_closes(groove: Groove, tick: Int, division: Division) {
  claim exact_grain(groove, tick + 1, division) - exact_grain(groove, tick, division) >= 300

  // The next tick is in the same step or the next, unless a tick is two whole steps.
  (step, gone) = ((2 * tick).floor_div(division), (2 * tick).floor_mod(division))
  next = ((2 * tick + 2).floor_div(division), (2 * tick + 2).floor_mod(division))
  if gone + 2 < division {
    prove next == (step, gone + 2)
  } else if division > 1 {
    prove next == (step + 1, gone + 2 - division)
  } else {
    prove next == (step + 2, 0)
  }
}

proof fn no_placed_tick_closes(groove: Groove, tick: Int, division: Division, triplets: Triplets) {
  claim exact_placed_grain(groove, tick + 1, division, triplets)
      - exact_placed_grain(groove, tick, division, triplets)
    >= 300

  spec beat = tick.floor_div(division)
  if triplets.pins.is_empty() {
    no_tick_closes(groove, tick, division)
  } else {
    a_beat_keeps_its_events_in_turn(span_of(groove, beat), tick, tick + 1, division, triplets)
    if tick + 1 < beat * division + division {
      prove (tick + 1).floor_div(division) == beat
    } else {
      prove tick + 1 == (beat + 1) * division and (tick + 1).floor_div(division) == beat + 1
      a_beat_keeps_its_ends(span_of(groove, beat), division, triplets)
      a_beat_keeps_its_ends(span_of(groove, beat + 1), division, triplets)
    }
  }
}

proof fn both_ways_leave_room(span: Span, earlier: Int, later: Int, division: Division) {
  require span.is_roomy() and earlier <= later

  spec (written, even) =
    (later - earlier, span.even(later, division) - span.even(earlier, division))
  claim even >= 300 * written
  claim if span.to - span.from >= 500 { even >= 500 * written } else { even <= 500 * written }
  claim span.swung(later, division) - span.swung(earlier, division) >= 300 * written
}

proof fn a_span_follows_its_groove(groove: Groove, beat: Int, tick: Int, division: Division) {
  require span_of(groove, beat).has(tick, division)

  claim span_of(groove, beat).swung(tick, division) == exact_grain(groove, tick, division)
  claim span_of(groove, beat).even(tick, division) == exact_even_grain(groove, tick, division)

  spec gone = tick - beat * division
  spec wholes = (tick.floor_div(division), tick.floor_mod(division))
  spec halves = ((2 * tick).floor_div(division), (2 * tick).floor_mod(division))
  if gone == division {
    prove wholes == (beat + 1, 0) and halves == (2 * beat + 2, 0)
  } else {
    prove wholes == (beat, gone)
    if 2 * gone >= division {
      prove halves == (2 * beat + 1, 2 * gone - division)
    } else {
      prove halves == (2 * beat, 2 * gone)
    }
  }
}
