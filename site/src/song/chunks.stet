// A MIDI file is a row of chunks, and may have padding after them. Each chunk has four letters for
// its kind, four bytes for its size, and then its body.
import ./midi { end_of_track }

const head_size = 8

// `size` counts the head as well as the body.
pub data Chunk { kind: [u8], body: [u8], size: Size }

pub fn Chunk.is_track(self) -> Bool { @kind == "MTrk".bytes }

// What some bytes open with.
pub type Opening = whole(Chunk) | cut_off | junk

pub fn opening_of(bytes: [u8]) -> Opening {
  if bytes.size < 4 { return :cut_off }
  kind = bytes[..4]
  if not kind.all(byte => byte is ' '..='~') { return :junk }
  size = head_size + Int(bytes.be32(4) else return :cut_off)
  if size > bytes.size { return :cut_off }
  :whole(Chunk { kind, body: bytes[head_size..size], size })
}

// Whether there's a track in what follows the last one that a file promised.
pub fn has_further_track(trailer: [u8]) -> Bool {
  rest = skip_unknown_chunks(trailer)

  // Where a chunk is due, a track's four letters are enough, even if the rest is cut off.
  rest.starts_with("MTrk") or hides_whole_track(rest)
}

// What's inside an unknown chunk is its own business, even if that looks like a track.
fn skip_unknown_chunks(bytes: [u8]) -> [u8] {
  var rest = bytes
  while opening_of(rest) is :whole(chunk) and not chunk.is_track() { rest = rest[chunk.size..] }
  rest
}

// Padding can have a track's four letters by chance, so there it takes a whole one, end and all.
fn hides_whole_track(padding: [u8]) -> Bool {
  any at in 0..padding.size {
    padding[at..].starts_with("MTrk")
      and opening_of(padding[at..]) is :whole(chunk)
      and chunk.body.ends_with([0xff, end_of_track, 0])
  }
}
