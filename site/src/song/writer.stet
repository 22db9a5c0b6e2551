// Writes a MIDI file.
import ./midi { Midi, Track, end_of_track, set_tempo }

pub fn write_midi(file: Midi) -> List<u8> {
  var header = List<u8>(), out = List<u8>()
  header.put_be16(file.format)
  header.put_be16(u16(file.tracks.size))
  header.put_be16(u16(file.division))
  header.extend(file.header_rest)
  put_chunk(edit out, "MThd", header)
  for track in file.tracks {
    out.extend(track.preamble)
    put_chunk(edit out, "MTrk", track_body(track))
  }

  out.extend(file.trailer)
  out
}

fn put_chunk(edit out: List<u8>, kind: Str, body: [u8]) {
  out.extend(kind)
  out.put_be32(u32(body.size))
  out.extend(body)
}

// A status only runs on from the event just before, since not every reader allows more than that.
fn track_body(track: Track) -> List<u8> {
  var out = List<u8>(), last_tick = 0, running_status: u8? = none
  for event in track.events {
    put_number(edit out, event.tick - last_tick)
    last_tick = event.tick
    last_status = running_status.take()
    match event.message {
      :channel(status, first, second) => {
        if last_status != status { out.push(status) }
        out.push(first)
        if second is some(byte) { out.push(byte) }
        running_status = status
      }
      :tempo(length) =>
        put_meta(edit out, set_tempo, [u8(length >> 16), u8.wrap(length >> 8), u8.wrap(length)])
      :meta(kind, body) => put_meta(edit out, kind, body)
      :exclusive(status, body) => {
        out.push(status)
        put_body(edit out, body)
      }
    }
  }

  put_number(edit out, track.end - last_tick)
  put_meta(edit out, end_of_track, [])
  out
}

fn put_meta(edit out: List<u8>, kind: u8, body: [u8]) {
  out.extend([0xff, kind])
  put_body(edit out, body)
}

fn put_body(edit out: List<u8>, body: [u8]) {
  put_number(edit out, body.size)
  out.extend(body)
}

// Four bytes are enough for 2,000 bars at the finest division.
fn put_number(edit out: List<u8>, number: Int) {
  require 0 <= number < 1 << 28

  for shift in [21, 14, 7] {
    if number >> shift > 0 { out.push(u8.wrap(number >> shift) | 0x80) }
  }

  out.push(u8(number % 128))
}
