// Reads a MIDI file, and refuses any that the shoes can't be lent to.
import cursor { Cursor }
import ./chunks { has_further_track, opening_of }
import ./midi {
  Division, Event, Message, Midi, QuarterLength, Track, end_of_track, most_bars, most_bytes,
  set_tempo, time_signature,
}
import ./refusal { Refusal }

pub fn read_midi(file: [u8]) -> Midi fails Refusal {
  claim if succeeds {
    file.size <= 1_000_000 and result.format <= 1 and result.bars() <= 2000
  }

  if file.size > most_bytes { fail Refusal.too_large }
  (header, after_header) = read_header(file)
  (tracks, trailer) = read_tracks(after_header, header.track_count)
  if has_further_track(trailer) or (header.format == 0 and tracks.size != 1) {
    fail Refusal.wrong_track_count
  }

  found = Midi {
    format: header.format,
    division: header.division,
    tracks,
    header_rest: header.rest,
    trailer,
  }

  check_meter(found)
  if not found.tracks.any(track => track.events.any(event => event.message.starts_note())) {
    fail Refusal.no_notes
  }

  if found.bars() > most_bars { fail Refusal.too_long(found.bars()) }
  found
}

// `rest` is what the header has after its three fields.
data Header { format: u16, track_count: u16, division: Division, rest: [u8] }

// This and the next also give the bytes that follow what they've read.
fn read_header(file: [u8]) -> (Header, [u8]) {
  if not file.starts_with("MThd") { fail Refusal.not_midi }
  :whole(chunk) = opening_of(file) else fail Refusal.cut_off
  var fields = cursor.new(chunk.body)
  (format, track_count, timing) = (fields.be16(), fields.be16(), fields.be16()) catch _ {
    fail Refusal.bad_header
  }

  if format > 1 { fail Refusal.wrong_format(format) }
  if timing >= 0x8000 { fail Refusal.timed_in_frames }
  division = Division.of(timing) else fail Refusal.bad_header
  (Header { format, track_count, division, rest: fields.rest }, file[chunk.size..])
}

fn read_tracks(bytes: [u8], count: Int) -> (List<Track>, [u8]) {
  var tracks = List<Track>(), unknown = List<u8>(), rest = bytes
  while tracks.size < count {
    // With nothing left but the filler that some old programs add, a whole track is missing.
    if rest.all(byte => byte is 0 | 0x1a) { fail Refusal.wrong_track_count }
    chunk = match opening_of(rest) {
      :whole(whole) => whole
      :cut_off => fail Refusal.cut_off
      // Junk where a chunk is due most likely means that the last track's size was wrong, so that
      // one is blamed. If none has been read yet, it's the first that can't be.
      :junk => fail Refusal.bad_track(max(tracks.size, 1))
    }

    if chunk.is_track() {
      track = read_track(chunk.body, replace(edit unknown, [])) catch _ {
        fail Refusal.bad_track(tracks.size + 1)
      }

      tracks.push(track)
    } else {
      unknown.extend(rest[..chunk.size])
    }

    rest = rest[chunk.size..]
  }

  (tracks, rest)
}

type BadEvent {}

fn read_track(body: [u8], take preamble: List<u8>) -> Track {
  var track = cursor.new(body), events = List<Event>(), tick: Size = 0, running_status: u8? = none
  loop {
    tick += read_number(edit track)
    message = read_message(edit track, running_status) else break
    if message is :channel(status, _, _) { running_status = status }
    events.push(Event { tick, message })
  }

  if not track.is_at_end() { fail BadEvent {} }
  Track(events, tick, preamble)
}

// This is none at the track's end. A message with no status has that of the last channel message.
fn read_message(edit track: Cursor, running_status: u8?) -> Message? {
  has_status = track.rest.first() is some(0x80..=0xff)
  status = if has_status { track.u8() } else { running_status else fail BadEvent {} }
  match status {
    0xc0..=0xdf => :channel(status, read_data(edit track), none)
    0x80..=0xbf | 0xe0..=0xef => :channel(status, read_data(edit track), read_data(edit track))
    0xf0 | 0xf7 => :exclusive(status, read_body(edit track))
    0xff => read_meta(edit track)
    else => fail BadEvent {}
  }
}

fn read_meta(edit track: Cursor) -> Message? {
  kind = track.u8()
  body = read_body(edit track)
  if kind == end_of_track {
    if not body.is_empty() { fail BadEvent {} }
    return none
  }

  if kind == set_tempo {
    [high, middle, low] = body else fail BadEvent {}
    return :tempo(
      QuarterLength.of(Int(high) * 65_536 + Int(middle) * 256 + low) else fail BadEvent {}
    )
  }

  // A time signature's second byte is a power of two, and no note is as short as a 256th.
  if kind == time_signature and (body.size != 4 or body[1] > 7) { fail BadEvent {} }
  :meta(kind, body)
}

fn read_data(edit track: Cursor) -> u8 {
  byte = track.u8()
  if byte >= 0x80 { fail BadEvent {} }
  byte
}

fn read_body(edit track: Cursor) -> List<u8> {
  size = read_number(edit track)
  track.bytes(size)
}

// A number has seven bits in each of up to four bytes, and all but the last have the top bit set.
fn read_number(edit track: Cursor) -> Size {
  var number: Size = 0
  for _ in 0..4 {
    byte = track.u8()
    number = number * 128 + Int(byte % 128)
    if byte < 128 { return number }
  }

  fail BadEvent {}
}

// The refusal names the first wrong time signature that would be heard.
fn check_meter(file: Midi) {
  var wrong = List<(Int, Int, Int)>()
  for track in file.tracks {
    for event in track.events {
      if event.message is :meta(kind, body) and kind == time_signature {
        (beats, note) = (Int(body[0]), 1 << Int(body[1]))
        if (beats, note) is not ((4, 4) | (2, 2)) { wrong.push((event.tick, beats, note)) }
      }
    }
  }

  (tick, beats, note) = wrong.min() else return
  fail Refusal.wrong_meter(beats, note, tick / (4 * file.division) + 1)
}
