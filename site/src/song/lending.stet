// The file that's saved: a song with a groove's times in place of its own.
import ../rules/groove { Groove }
import ./lilt { lilted_tick, refinement }
import ./midi { Division, Event, Midi, Track }

pub fn lend(groove: Groove, file: Midi) -> Midi {
  claim result.format == file.format
    and result.division == file.division * refinement(file.division)
  claim result.header_rest == file.header_rest and result.trailer == file.trailer
  claim result.tracks.size == file.tracks.size
  claim every i, track in file.tracks {
    result.tracks[i] == lend_to_track(groove, track, file.division)
  }

  Midi {
    format: file.format,
    division: file.division * refinement(file.division),
    tracks: file.tracks.map(track => lend_to_track(groove, track, file.division)),
    header_rest: file.header_rest,
    trailer: file.trailer,
  }
}

// The sort only has to take the other events past any changes of tempo.
fn lend_to_track(groove: Groove, track: Track, division: Division) -> Track {
  // It has every event just once, and those that share a tick are in their old order.
  spec all_moved = track.events.map(event => moved(groove, event, division))
  claim is_permutation(result.events, all_moved)
  claim keeps_ties(result.events, all_moved, (one, other) => one.tick < other.tick)
  claim result.preamble == track.preamble

  // Its end moves as an event does, unless it has to wait for one.
  claim result.end >= lilted_tick(groove, track.end, division)
  claim result.end == lilted_tick(groove, track.end, division)
    or result.end == result.events.last()?.tick

  var events = track.events.map(event => moved(groove, event, division))
  events.sort_by(event => event.tick)
  end = max(lilted_tick(groove, track.end, division), events.last()?.tick else 0)
  Track(events, end, track.preamble)
}

fn moved(groove: Groove, event: Event, division: Division) -> Event {
  claim result.message == event.message
  claim result.tick == match event.message {
    :tempo(_) => event.tick * refinement(division)
    else => lilted_tick(groove, event.tick, division)
  }

  if event.message is :tempo(_) {
    Event { ..event, tick: event.tick * refinement(division) }
  } else {
    Event { ..event, tick: lilted_tick(groove, event.tick, division) }
  }
}

pub fn lilted_name(name: Str) -> Text {
  if name.cut_last('.') is (stem, some(ending)) and ending.lower_ascii() is "mid" | "midi" | "kar" {
    "{stem}-lilt.{ending}"
  } else {
    "{name}-lilt.mid"
  }
}

test lilted_name {
  "tune.mid"   => "tune-lilt.mid"
  "op. 2.MIDI" => "op. 2-lilt.MIDI"
  "op. 2"      => "op. 2-lilt.mid"
  "tune"       => "tune-lilt.mid"
}
