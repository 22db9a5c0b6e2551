// MIDI files for the tests. They're put together byte by byte, with none of the page's own code.

// An event's tick, and its bytes.
pub type Timed = (Int, List<u8>)

pub fn chunk(kind: Str, body: [u8]) -> List<u8> {
  var bytes = List<u8>()
  bytes.extend(kind)
  bytes.put_be32(u32(body.size))
  bytes.extend(body)
  bytes
}

pub fn track_chunk(events: [Timed], end: Int) -> List<u8> {
  var body = List<u8>(), last = 0, all = events.sorted_by(event => event.0)
  all.push((end, [0xff, 0x2f, 0]))
  for (tick, bytes) in all {
    for shift in [21, 14, 7] {
      if (tick - last) >> shift > 0 { body.push(u8(128 + ((tick - last) >> shift) % 128)) }
    }

    body.push(u8((tick - last) % 128))
    body.extend(bytes)
    last = tick
  }

  chunk("MTrk", body)
}

pub fn midi_file(tracks: [List<u8>], format: u16 = 1, division: Int = 120) -> List<u8> {
  var header = List<u8>()
  for field in [format, u16(tracks.size), u16(division)] { header.put_be16(field) }
  var file = chunk("MThd", header)
  for track in tracks { file.extend(track) }
  file
}

pub fn one_track(events: [Timed], end: Int = 480, division: Int = 120) -> List<u8> {
  midi_file([track_chunk(events, end)], format: 0, division: division)
}

pub fn notes_at(starts: [Int], length: Int = 30, pitch: u8 = 60, channel: u8 = 1) -> List<Timed> {
  var events = List<Timed>()
  for start in starts {
    events.push((start, [0x8f + channel, pitch, 100]))
    events.push((start + length, [0x7f + channel, pitch, 64]))
  }

  events
}

pub fn tempo_at(tick: Int, microseconds: Int) -> Timed {
  (tick, [0xff, 0x51, 3, u8(microseconds >> 16), u8.wrap(microseconds >> 8), u8.wrap(microseconds)])
}

pub fn meter_at(tick: Int, beats: u8, power: u8) -> Timed {
  (tick, [0xff, 0x58, 4, beats, power, 24, 8])
}

pub fn five_notes() -> List<u8> { one_track(notes_at([0, 30, 60, 90, 120])) }

// The tempo halves at tick 60, where there's a pedal and a lyric.
pub fn slowing_triplet() -> List<u8> {
  others: List<Timed> = [(60, [0xb0, 64, 127]), (60, [0xff, 5, 2, 'l', 'a'])]
  midi_file([
    track_chunk([tempo_at(0, 500_000), tempo_at(60, 1_000_000)], 480),
    track_chunk(notes_at([0, 40, 80], length: 40) + others, 480),
  ])
}

// A triplet, and then two eighth notes.
pub fn triplet_and_pair() -> List<u8> {
  one_track(notes_at([0, 40, 80], length: 40) + notes_at([120, 180], length: 60))
}

// A triplet in the first track, and these events in the second.
pub fn triplet_against(others: [Timed]) -> List<u8> {
  midi_file([track_chunk(notes_at([0, 40, 80], length: 40), 480), track_chunk(others, 480)])
}

// The second track's note starts a tick before the first track's last.
pub fn close_neighbors() -> List<u8> {
  midi_file([[0, 61].list(), [60].list()].map(it => track_chunk(notes_at(it, length: 10), 480)))
}

// The first track's note has no end of its own, and that track ends on a change of tempo.
pub fn unended_note() -> List<u8> {
  midi_file([
    track_chunk([(0, [0x90, 64, 100]), tempo_at(60, 500_000)], 60),
    track_chunk(notes_at([0, 60], length: 60), 480),
  ])
}

// The tempo drops to 10 beats a minute for the "&" of 4.
pub fn slow_pause() -> List<u8> { one_track([tempo_at(420, 6_000_000)] + notes_at([0, 420])) }

// It uses running status, and ends its notes by a velocity of 0.
pub fn finely_timed() -> List<u8> {
  var events: List<Timed> = [
    (0, [0xf0, 5, 0x7e, 0x7f, 9, 1, 0xf7]), (0, [0xff, 0x60, 3, 1, 0x90, 0xff]),
    (2, [0x90, 60, 90]), (2400, [61, 90]), (4800, [62, 90]), (4802, [64, 90]), (4803, [63, 90]),
  ]

  for pitch in 60..65 { events.push((9600, [u8(pitch), 0])) }
  one_track(events, end: 38_400, division: 9600)
}

// A song with one note, and a text that's long enough to make the file this size.
pub fn file_of_size(size: Int) -> List<u8> {
  length = size - 41
  var text: List<u8> = [0xff, 1]
  text.extend([u8(128 + (length >> 14)), u8(128 + (length >> 7) % 128), u8(length % 128)])
  text.grow_by(length, 'a')
  file = one_track(notes_at([0]) + [(0, text)])
  expect file.size == size
  file
}

pub type Gap = Int where 0 <= it <= 130
pub type Kind = start | silent_start | end | pedal | program | bend | tempo | lyric | exclusive

// A generated event, which comes `gap` ticks after the last.
pub data Jotting { gap: Gap, kind: Kind, value: u8 }

// It begins with a note, so that it can be opened.
pub fn jotted_track(jottings: [Jotting]) -> List<u8> {
  var events: List<Timed> = [(0, [0x90, 60, 100])], tick = 0
  for jotting in jottings {
    tick += jotting.gap
    (value, channel) = (jotting.value % 128, jotting.value / 128 * 9)
    bytes: List<u8> = match jotting.kind {
      :start => [0x90 + channel, value, 80]
      :silent_start => [0x90 + channel, value, 0]
      :end => [0x80 + channel, value, 64]
      :pedal => [0xb0 + channel, 64, value]
      :program => [0xc0 + channel, value]
      :bend => [0xe0 + channel, value, 64]
      :tempo => tempo_at(tick, 300_000 + Int(value) * 5000).1
      :lyric => [0xff, 5, 1, jotting.value]
      :exclusive => [0xf7, 2, value, 0xf7]
    }

    events.push((tick, bytes))
  }

  track_chunk(events, tick)
}

// Three bars of a tune, with chords, a bass and drums.
pub fn little_band() -> List<u8> {
  tune = [72, 74, 76, 79, 76, 0, 74, 72, 69, 72, 0, 77, 76, 74, 71, 67]
  var piano = List<Timed>(), drums = List<Timed>()
  for step in 0..24 {
    (at, pitch) = ([step * 60], u8(tune[step % 16]))
    if pitch > 0 { piano += notes_at(at, length: 50, pitch: pitch) }
    if step % 2 == 0 { piano += notes_at(at, length: 100, pitch: u8(43 + step % 8)) }
    if step % 8 == 3 {
      for key in [u8(55), 60, 64] { piano += notes_at(at, length: 360, pitch: key) }
    }

    drums += notes_at(at, pitch: 42, channel: 10)
    if step % 4 != 1 {
      drums += notes_at(at, pitch: if step % 4 == 2 { 38 } else { 36 }, channel: 10)
    }
  }

  midi_file([track_chunk(piano.filter(it => it.0 <= 1440), 1440), track_chunk(drums, 1440)])
}

pub type Twelfths = Int where 0 <= it < 60

// A note, a triplet in its beat, or one on each of the other three sixths of it, or on all six.
pub type Figure = single | triplet | other_sixths | six

// A generated figure, and a pedal. Its times are in twelfths of a beat.
pub data Sketch {
  start: Twelfths,
  length: Twelfths,
  pedal: Twelfths = 0,
  figure: Figure,
  is_low: Bool,
  is_second: Bool,
}

// It has two bars in two tracks, and begins with a triplet. Each note has a key of its own.
pub fn sketched_song(sketches: [Sketch], division: Int) -> List<u8> {
  opening = Sketch { start: 0, length: 4, figure: :triplet, is_low: false, is_second: false }
  var tracks: List<List<Timed>> = [[], []]
  for i, sketch in [opening] + sketches[..min(sketches.size, 16)].list() {
    beat = sketch.start / 12 * 12
    starts: List<Int> = match sketch.figure {
      :single => [sketch.start]
      :triplet => [beat, beat + 4, beat + 8]
      :other_sixths => [beat + 2, beat + 6, beat + 10]
      :six => List.filled_by(6, sixth => beat + 2 * sixth)
    }

    edit track = tracks[if sketch.is_second { 1 } else { 0 }]
    track.push((sketch.pedal * division / 12, [0xb0, 64, u8(i)]))
    for j, start in starts {
      track += notes_at(
        [start * division / 12],
        length: sketch.length % 15 * division / 12,
        pitch: u8(6 * i + j),
        channel: if sketch.is_low { 2 } else { 1 },
      )
    }
  }

  midi_file(tracks.map(events => track_chunk(events, 8 * division)), division: division)
}
