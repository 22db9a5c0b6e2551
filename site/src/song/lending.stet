// The file that's saved: a song with a groove's times in place of its own.
import ../rules/groove { Groove }
import ./beat { saved_tick }
import ./lilt { refinement }
import ./midi { Division, Event, Midi, Track }
import ./timing_rules { exact_saved_tick }
import ./triplets { Triplets }

// `triplets` are those that are to be kept even.
pub fn lend(groove: Groove, file: Midi, triplets: Triplets) -> Midi {
  claim result.format == file.format
    and result.division == file.division * refinement(file.division)
  claim result.header_rest == file.header_rest and result.trailer == file.trailer
  claim result.tracks.size == file.tracks.size
  claim every i, track in file.tracks {
    result.tracks[i] == lend_to_track(groove, track, file.division, triplets)
  }

  Midi {
    format: file.format,
    division: file.division * refinement(file.division),
    tracks: file.tracks.map(track => lend_to_track(groove, track, file.division, triplets)),
    header_rest: file.header_rest,
    trailer: file.trailer,
  }
}

// The sort only has to take events past changes of tempo.
fn lend_to_track(groove: Groove, track: Track, division: Division, triplets: Triplets) -> Track {
  // It has every event just once, and those that share a tick are in their old order.
  spec all_moved = track.events.map(event => moved(groove, event, division, triplets))
  claim is_permutation(result.events, all_moved)
  claim keeps_ties(result.events, all_moved, (one, other) => one.tick < other.tick)
  claim result.preamble == track.preamble

  // Its end moves as an event does, unless it has to wait for one.
  spec moved_end = exact_saved_tick(groove, track.end, division, triplets)
  claim result.end >= moved_end
  claim result.end == moved_end or result.end == result.events.last()?.tick

  end = saved_tick(groove, track.end, division, triplets)
  var events = track.events.map(event => moved(groove, event, division, triplets))
  events.sort_by(event => event.tick)
  Track(events, max(end, events.last()?.tick else 0), track.preamble)
}

pub fn moved(groove: Groove, event: Event, division: Division, triplets: Triplets) -> Event {
  claim result.message == event.message
  claim result.tick == match event.message {
    :tempo(_) => event.tick * refinement(division)
    else => exact_saved_tick(groove, event.tick, division, triplets)
  }

  if event.message is :tempo(_) {
    Event { ..event, tick: event.tick * refinement(division) }
  } else {
    Event { ..event, tick: saved_tick(groove, event.tick, division, triplets) }
  }
}

pub fn lilted_name(name: Str) -> Text {
  if name.cut_last('.') is (stem, some(ending)) and ending.lower_ascii() is "mid" | "midi" | "kar" {
    "{stem}-lilt.{ending}"
  } else {
    "{name}-lilt.mid"
  }
}

test lilted_name {
  "tune.mid"   => "tune-lilt.mid"
  "op. 2.MIDI" => "op. 2-lilt.MIDI"
  "op. 2"      => "op. 2-lilt.mid"
  "tune"       => "tune-lilt.mid"
}
