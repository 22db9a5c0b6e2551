// What a standard MIDI file holds. Its ticks are the file's own, and are counted from its start.
// lilt.stet says how they fit with the groove's.

pub const most_bytes = 1_000_000
pub const most_bars = 2000

// How many ticks there are to a quarter note.
pub type Division = Int where 1 <= it <= 32_767

// How many microseconds a quarter note lasts.
pub type QuarterLength = Int where 1 <= it <= 0xff_ffff

pub type Message =
  | channel(status: u8, first: u8, second: u8?)
  | tempo(QuarterLength)
  | meta(kind: u8, body: List<u8>)
  | exclusive(status: u8, body: List<u8>)

// These are kinds of meta event.
pub const end_of_track: u8 = 0x2f
pub const set_tempo: u8 = 0x51
pub const time_signature: u8 = 0x58

pub data Event { tick: Size, message: Message }

// `preamble` is any chunks of unknown kinds that come just before the track.
pub type Track {
  pub readonly events: List<Event>,
  pub readonly end: Size,
  pub readonly preamble: List<u8>,
}
  // A track's events are in order of time, and its end is last.
  claim is_in_order(@events)
  claim every event in @events { event.tick <= @end }

pub fn Track.new(take events: List<Event>, end: Size, take preamble: List<u8>) -> Track {
  proved require is_in_order(events)
  proved require every event in events { event.tick <= end }

  Track { events, end, preamble }
}

pub spec fn is_in_order(events: [Event]) -> Bool {
  every later in 0..events.size {
    every earlier in 0..later { events[earlier].tick <= events[later].tick }
  }
}

// `header_rest` is what the header has after its three fields, and `trailer` is what follows the
// last track.
pub data Midi {
  format: u16,
  division: Division,
  tracks: List<Track>,
  header_rest: List<u8> = [],
  trailer: List<u8> = [],
}

// A "note on" with a velocity of 0 is a note's end.
pub fn Message.starts_note(self) -> Bool {
  self is :channel(0x90..=0x9f, _, some(velocity)) and velocity > 0
}

// A song that ends as it starts still needs a bar for its notes.
pub fn Midi.bars(self) -> Int {
  claim result >= 1 and every track in @tracks { track.end <= result * 4 * @division }
  claim result == 1 or any track in @tracks { track.end > (result - 1) * 4 * @division }

  var end = 1
  for track in @tracks { end = max(end, track.end) }
  end.ceil_div(4 * @division)
}
