// The file that's saved: a song with a groove's times in place of its own.
import ../rules/groove { Groove }
import ./beat { note_tick }
import ./lilt { bar_lines_stay_put, lilted_tick, refinement, ticks_are_never_reordered }
import ./midi { Division, Event, Midi, Track }
import ./notes { cuts_a_note_off }
import ./triplet_rules { beats_stay_on_the_lilt, exact_note_tick, notes_are_never_reordered }
import ./triplets { Triplets, no_triplets }

// `triplets` are those that are to be kept even.
pub fn lend(groove: Groove, file: Midi, triplets: Triplets = no_triplets) -> Midi {
  claim result.format == file.format
    and result.division == file.division * refinement(file.division)
  claim result.header_rest == file.header_rest and result.trailer == file.trailer
  claim result.tracks.size == file.tracks.size
  claim every i, track in file.tracks {
    result.tracks[i] == lend_to_track(groove, track, file.division, triplets)
  }

  Midi {
    format: file.format,
    division: file.division * refinement(file.division),
    tracks: file.tracks.map(track => lend_to_track(groove, track, file.division, triplets)),
    header_rest: file.header_rest,
    trailer: file.trailer,
  }
}

// The sort only has to take events past changes of tempo, and past the notes in a triplet's beat.
fn lend_to_track(groove: Groove, track: Track, division: Division, triplets: Triplets) -> Track {
  // It has every event just once, and those that share a tick are in their old order.
  spec moved_end = end_of(groove, track, division, triplets)
  spec all_moved = track.events.map(event => moved(groove, event, division, triplets, moved_end))
  claim is_permutation(result.events, all_moved)
  claim keeps_ties(result.events, all_moved, (one, other) => one.tick < other.tick)
  claim result.preamble == track.preamble

  // Its end moves as an event does, unless it has to wait for one.
  claim result.end >= moved_end
  claim result.end == moved_end or result.end == result.events.last()?.tick

  end = end_of(groove, track, division, triplets)
  var events = track.events.map(event => moved(groove, event, division, triplets, end))
  prove events == all_moved
  events.sort_by(event => event.tick)
  Track(events, max(end, events.last()?.tick else 0), track.preamble)
}

// A track's end may also be a note's.
fn end_of(groove: Groove, track: Track, division: Division, triplets: Triplets) -> Size {
  claim result
    == if cuts_a_note_off(track) {
      exact_note_tick(groove, track.end, division, triplets)
    } else {
      lilted_tick(groove, track.end, division)
    }

  lilted = lilted_tick(groove, track.end, division)
  with_notes = note_tick(groove, track.end, division, triplets)
  if with_notes != lilted and cuts_a_note_off(track) { with_notes } else { lilted }
}

// `end` is where the track's end has gone. A note that it cuts off would be too long if it had to
// wait for a pedal.
fn moved(groove: Groove, event: Event, division: Division, triplets: Triplets, end: Size) -> Event {
  claim result.message == event.message
  claim result.tick == match event.message {
    :tempo(_) => event.tick * refinement(division)
    :channel(0x80..=0x9f, _, _) => exact_note_tick(groove, event.tick, division, triplets)
    else => min(lilted_tick(groove, event.tick, division), end)
  }

  if event.message is :tempo(_) {
    Event { ..event, tick: event.tick * refinement(division) }
  } else if event.message.starts_or_ends_note() {
    Event { ..event, tick: note_tick(groove, event.tick, division, triplets) }
  } else {
    Event { ..event, tick: min(lilted_tick(groove, event.tick, division), end) }
  }
}

pub proof fn with_no_triplets_all_keep_their_lilt(
  groove: Groove,
  track: Track,
  event: Event,
  division: Division,
  triplets: Triplets,
) {
  require triplets.is_empty() and event.tick <= track.end

  claim if end_of(groove, track, division, triplets) returns end {
    end == lilted_tick(groove, track.end, division)
      and if moved(groove, event, division, triplets, end) returns saved {
        event.message is :tempo(_) or saved.tick == lilted_tick(groove, event.tick, division)
      }
  }

  ticks_are_never_reordered(groove, event.tick, track.end, division)
}

// This holds of notes, pedals, lyrics and the like, in one track or in two.
pub proof fn events_keep_their_order_and_their_room(
  groove: Groove,
  one: Event,
  other: Event,
  division: Division,
  triplets: Triplets,
) {
  require one.message is not :tempo(_) and other.message is not :tempo(_) and one.tick <= other.tick

  spec end = 1 << 56
  claim if moved(groove, one, division, triplets, end) returns first {
    if moved(groove, other, division, triplets, end) returns second {
      (written, saved) = ((other.tick - one.tick) * refinement(division), second.tick - first.tick)

      // Those that were together stay so. Any others keep 15% of their gap, to the nearest tick.
      if written == 0 { saved == 0 } else { 100 * (saved + 1) > 15 * written }
    }
  }
}

pub proof fn no_triplet_moves_a_bar_line(
  groove: Groove,
  track: Track,
  event: Event,
  bar: Size,
  division: Division,
  triplets: Triplets,
) {
  require event.tick == bar * 4 * division and event.tick <= track.end

  claim if end_of(groove, track, division, triplets) returns end {
    if moved(groove, event, division, triplets, end) returns saved {
      saved.tick == event.tick * refinement(division)
    }
  }

  bar_lines_stay_put(groove, bar, event.tick, division)
  beats_stay_on_the_lilt(groove, bar * 4, division, triplets)
  ticks_are_never_reordered(groove, event.tick, track.end, division)
  notes_are_never_reordered(groove, event.tick, track.end, division, triplets)
}

pub fn lilted_name(name: Str) -> Text {
  if name.cut_last('.') is (stem, some(ending)) and ending.lower_ascii() is "mid" | "midi" | "kar" {
    "{stem}-lilt.{ending}"
  } else {
    "{name}-lilt.mid"
  }
}

test lilted_name {
  "tune.mid"   => "tune-lilt.mid"
  "op. 2.MIDI" => "op. 2-lilt.MIDI"
  "op. 2"      => "op. 2-lilt.mid"
  "tune"       => "tune-lilt.mid"
}
