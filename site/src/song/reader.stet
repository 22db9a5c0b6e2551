// Reads a MIDI file, and refuses any that the shoes can't be lent to.
import cursor { Cursor }
import ./midi {
  Division, Event, Message, Midi, QuarterLength, Track, end_of_track, most_bars, most_bytes,
  set_tempo, time_signature,
}
import ./refusal { Refusal }

pub fn read_midi(file: [u8]) -> Midi fails Refusal {
  claim if succeeds {
    file.size <= 1_000_000 and result.format <= 1 and result.bars() <= 2000
  }

  if file.size > most_bytes { fail Refusal.too_large }
  if not file.starts_with("MThd") { fail Refusal.not_midi }
  found = read_chunks(file[4..]) catch cursor.Error(_) { fail Refusal.cut_off }
  check_meter(found)
  if not found.tracks.any(track => track.events.any(event => event.message.starts_note())) {
    fail Refusal.no_notes
  }

  if found.bars() > most_bars { fail Refusal.too_long(found.bars()) }
  found
}

fn read_chunks(bytes: [u8]) -> Midi {
  var file = cursor.new(bytes)
  var header = cursor.new(file.bytes(Int(file.be32())))
  if header.remaining() < 6 { fail Refusal.bad_header }
  (format, track_count, timing) = (header.be16(), header.be16(), header.be16())
  if format > 1 { fail Refusal.wrong_format(format) }
  if timing >= 0x8000 { fail Refusal.timed_in_frames }
  division = Division.of(timing) else fail Refusal.bad_header

  var tracks = List<Track>(), unknown = List<u8>()
  while tracks.size < track_count {
    // With nothing left but the filler that some old programs add, a whole track is missing.
    if file.rest.all(byte => byte is 0 | 0x1a) { fail Refusal.wrong_track_count }
    start = file.position()
    kind = file.bytes(4)
    if not is_chunk_kind(kind) { fail Refusal.bad_track(max(tracks.size, 1)) }
    body = file.bytes(Int(file.be32()))
    if kind == "MTrk".bytes {
      track = read_track(body, replace(edit unknown, [])) catch _ {
        fail Refusal.bad_track(tracks.size + 1)
      }

      tracks.push(track)
    } else {
      unknown.extend(bytes[start..file.position()])
    }
  }

  if has_a_track(file.rest) or (format == 0 and tracks.size != 1) { fail Refusal.wrong_track_count }
  Midi { format, division, tracks, header_rest: header.rest, trailer: file.rest }
}

fn is_chunk_kind(kind: [u8]) -> Bool { kind.all(byte => byte is ' '..='~') }

// Whether one of the chunks that come next is a track, or there's a whole one in what follows them.
fn has_a_track(trailer: [u8]) -> Bool {
  var rest = trailer
  while not rest.starts_with("MTrk") {
    body = chunk_body(rest) else return any at in 0..rest.size { opens_with_track(rest[at..]) }
    rest = rest[8 + body.size..]
  }

  true
}

// Padding can have the same four letters by chance.
fn opens_with_track(bytes: [u8]) -> Bool {
  bytes.starts_with("MTrk")
    and chunk_body(bytes) is some(body)
    and body.ends_with([0xff, end_of_track, 0])
}

// This is none unless the bytes open with a whole chunk.
fn chunk_body(bytes: [u8]) -> [u8]? {
  size = Int(try bytes.be32(4))
  if not is_chunk_kind(bytes[..4]) or size > bytes.size - 8 { return none }
  bytes[8..8 + size]
}

type BadEvent {}

fn read_track(body: [u8], take preamble: List<u8>) -> Track {
  var track = cursor.new(body), events = List<Event>(), tick: Size = 0, running_status: u8? = none
  loop {
    tick += read_number(edit track)
    message = read_message(edit track, running_status) else break
    if message is :channel(status, _, _) { running_status = status }
    events.push(Event { tick, message })
  }

  if not track.is_at_end() { fail BadEvent {} }
  Track(events, tick, preamble)
}

// This is none at the track's end. A message with no status has that of the last channel message.
fn read_message(edit track: Cursor, running_status: u8?) -> Message? {
  has_status = track.rest.first() is some(0x80..=0xff)
  status = if has_status { track.u8() } else { running_status else fail BadEvent {} }
  match status {
    0xc0..=0xdf => :channel(status, read_data(edit track), none)
    0x80..=0xbf | 0xe0..=0xef => :channel(status, read_data(edit track), read_data(edit track))
    0xf0 | 0xf7 => :exclusive(status, read_body(edit track))
    0xff => read_meta(edit track)
    else => fail BadEvent {}
  }
}

fn read_meta(edit track: Cursor) -> Message? {
  kind = track.u8()
  body = read_body(edit track)
  if kind == end_of_track {
    if not body.is_empty() { fail BadEvent {} }
    return none
  }

  if kind == set_tempo {
    [high, middle, low] = body else fail BadEvent {}
    return :tempo(
      QuarterLength.of(Int(high) * 65_536 + Int(middle) * 256 + low) else fail BadEvent {}
    )
  }

  // A time signature's second byte is a power of two, and no note is as short as a 256th.
  if kind == time_signature and (body.size != 4 or body[1] > 7) { fail BadEvent {} }
  :meta(kind, body)
}

fn read_data(edit track: Cursor) -> u8 {
  byte = track.u8()
  if byte >= 0x80 { fail BadEvent {} }
  byte
}

fn read_body(edit track: Cursor) -> List<u8> {
  size = read_number(edit track)
  track.bytes(size)
}

// A number has seven bits in each of up to four bytes, and all but the last have the top bit set.
fn read_number(edit track: Cursor) -> Size {
  var number: Size = 0
  for _ in 0..4 {
    byte = track.u8()
    number = number * 128 + Int(byte % 128)
    if byte < 128 { return number }
  }

  fail BadEvent {}
}

// The refusal names the first wrong time signature that would be heard.
fn check_meter(file: Midi) {
  var wrong = List<(Int, Int, Int)>()
  for track in file.tracks {
    for event in track.events {
      if event.message is :meta(kind, body) and kind == time_signature {
        (beats, note) = (Int(body[0]), 1 << Int(body[1]))
        if (beats, note) is not ((4, 4) | (2, 2)) { wrong.push((event.tick, beats, note)) }
      }
    }
  }

  (tick, beats, note) = wrong.min() else return
  fail Refusal.wrong_meter(beats, note, tick / (4 * file.division) + 1)
}
