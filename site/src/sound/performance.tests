import ../rules/feel { Feel, Lean, stiff }
import ../song/feels { as_tapped, skip, swing }
import ../song/lending { lend }
import ../song/samples {
  Sketch, Timed, five_notes, notes_at, one_track, sketched_song, slowing_triplet, tempo_at,
  triplet_against, triplet_and_pair,
}
import ../song/triplets { no_triplets }
import ../song/writer { write_midi }

const swung = as_tapped(swing)
const skipping = as_tapped(skip)

fn switch_off() -> Frozen<Triplets> { Frozen.of(no_triplets) }

// Plays it 20 ms at a time, taking each of the grooves and each setting of the switch in turn. If
// it's strict, a note that misses its own 20 ms is left out.
fn touches_of(
  file: [u8],
  until: Int,
  grooves: [Groove],
  evens: List<Bool> = [false],
  is_strict: Bool = false,
) -> List<Touch> {
  song = Frozen.of(Song("", file))
  var performance = Performance(song, grooves[0], song.kept_even(evens[0]))
  var touches = List<Touch>()
  for turn in 0..=until / 20 {
    (groove, triplets) = (grooves[turn % grooves.size], song.kept_even(evens[turn % evens.size]))
    earliest = if is_strict { F64(turn * 20 - 20) } else { 0.0 }
    touches += performance.play(groove, triplets, earliest, F64(turn * 20)).touches
  }

  touches
}

fn presses(touches: [Touch]) -> List<F64> {
  touches.filter_map(it => if it is :press(_, _, _, at) { some(at) } else { none })
}

fn lifts(touches: [Touch]) -> List<F64> {
  touches.filter_map(it => if it is :lift(_, at) { some(at) } else { none })
}

test "a song is swung, ends and all, and goes round again" {
  touches = touches_of(five_notes(), 2200, [swung])
  expect presses(touches) == [0.0, 156.25, 312.5, 406.25, 500.0, 2000.0, 2156.25]
  expect lifts(touches) == [156.25, 312.5, 406.25, 500.0, 656.25, 2156.25, 2312.5]
}

test "a song keeps its tempos, and its bar lasts as long on the shoes as off them" {
  heard = [swung, Groove(stiff, 0)].map(groove => {
    presses(touches_of(slowing_triplet(), 3800, [groove])).map(at => at.to_fixed(1)).join(" ")
  })

  expect heard == ["0.0 208.3 500.0 3750.0", "0.0 166.7 416.7 3750.0"]
}

test "a note has its own pitch and loudness, and a drum is never lifted" {
  var events: List<Timed> = [(0, [0x90, 0, 127]), (0, [0x93, 127, 64])]
  for pitch in [u8(36), 38, 42] { events.push((0, [0x99, pitch, 127])) }
  touches = touches_of(one_track(events), 1900, [swung])
  heard = touches.filter_map(it => {
    if it is :press(_, sound, loudness, _) {
      some((sound, (loudness * 100.0).round()))
    } else {
      none
    }
  })

  expect heard
    == [(:key(0), 100.0), (:key(127), 25.0), (:stomp, 100.0), (:brush, 100.0), (:cymbal, 100.0)]
  expect touches[5..] == [:lift(0, 2000.0), :lift(1, 2000.0)]
}

test "a note on the song's last bar line is played in every round" {
  file = one_track(notes_at([120, 480], length: 0))
  expect presses(touches_of(file, 4100, [swung])) == [500.0, 2000.0, 2500.0, 4000.0]
}

test "however the feel changes, each note is played once and in turn, and no bar line moves" (
  feels: List<[Lean; 8]>,
) {
  grooves = feels.map(leans => as_tapped(Feel { leans: leans.list() })) + [swung]

  // Each of two bars has 12 notes, and each note ends as the next starts.
  var events = List<Timed>()
  for i in 0..24 { events += notes_at([i * 40], length: 40, pitch: u8(i)) }
  touches = touches_of(one_track(events, end: 960), 8000, grooves)
  pitches =
    touches.filter_map(it => if it is :press(_, :key(pitch), _, _) { some(pitch) } else { none })
  expect pitches == List.filled_by(49, i => u8(i % 24))
  (starts, ends) = (presses(touches), lifts(touches))
  for i in 0..48 { expect starts[i] < ends[i] and ends[i] == starts[i + 1] }
  for bar in 0..=4 { expect starts[bar * 12] == F64(bar * 2000) }
}

test "notes that are too late are left out, and a key that's down is still lifted" {
  file = one_track(notes_at([0, 120, 240, 360], length: 120))
  var performance = Performance(Frozen.of(Song("", file)), swung, switch_off())
  expect presses(performance.play(swung, switch_off(), 0.0, 100.0).touches) == [0.0]
  touches = performance.play(swung, switch_off(), 1400.0, 1600.0).touches
  expect presses(touches) == [1500.0] and lifts(touches) == [500.0]
}

test "a chord that's too thick is thinned, and what follows is all played" {
  file = one_track(notes_at(List.filled(1000, 0) + [120, 240], length: 1))
  expect presses(touches_of(file, 1900, [swung])) == List.filled(256, 0.0) + [500.0, 1000.0]
}

test "at the fastest tempo that a file can have, it keeps up with the clock" {
  song = Song("", one_track(notes_at([0], length: 480) + [tempo_at(0, 1)]))
  var performance = Performance(Frozen.of(song), swung, switch_off())
  for until in [20.0, 40.0, 86_400_000.0, 86_400_020.0] {
    cues = performance.play(swung, switch_off(), 0.0, until).cues
    expect cues.size < 300 and (cues[cues.size - 1].heard_at - until).abs() < 0.01
  }
}

test "after a rush through a thousand bars, the song is heard on time" {
  rush = [tempo_at(0, 1), tempo_at(480_000, 500_000)]
  notes = notes_at([0], length: 240_000) + notes_at([480_000, 480_120], length: 120)
  touches = touches_of(one_track(notes + rush, end: 480_480), 1900, [swung])
  expect presses(touches) == [0.0, 4.0, 504.0] and lifts(touches) == [4.0, 504.0, 1004.0]
}

fn in_words(times: [F64]) -> Text { times.map(time => time.to_fixed(1)).join(" ") }

test "a triplet is heard evenly, ends and all, even if its third note is ahead of the &" {
  touches = touches_of(triplet_and_pair(), 1900, [swung], evens: [true])
  expect in_words(presses(touches)) == "0.0 166.7 333.3 500.0 812.5"
  expect in_words(lifts(touches)) == "166.7 333.3 500.0 812.5 1000.0"
  skipped =
    touches_of(triplet_against(notes_at([60])), 1900, [skipping], evens: [true], is_strict: true)
  expect in_words(presses(skipped)) == "0.0 166.7 312.5 333.3"
}

test "a flip of the switch, or a change of feel while it's on, is heard from the next beat" {
  file = one_track(notes_at([0, 40, 80, 120, 160, 200, 300, 420], length: 10))
  from_100_ms = List.filled_by(100, turn => turn >= 5)
  expect in_words(presses(touches_of(file, 900, [swung], evens: from_100_ms)))
    == "0.0 208.3 375.0 500.0 666.7 833.3"
  expect in_words(presses(touches_of(file, 900, [swung], evens: from_100_ms.map(it => not it))))
    == "0.0 166.7 333.3 500.0 708.3 875.0"
  grooves = List.filled_by(100, turn => if turn < 55 { swung } else { skipping })
  expect in_words(presses(touches_of(file, 1900, grooves, evens: [true]))[6..]) == "1312.5 1875.0"
}

// When each note of a sketched song is pressed and lifted in the first round, by its key.
fn spans_heard(touches: [Touch]) -> Map<u8, (F64, F64)> {
  var spans = Map<u8, (F64, F64)>(), held = Map<Int, (u8, F64)>()
  for touch in touches {
    if touch is :press(finger, :key(pitch), _, at) { held[finger] = (pitch, at) }
    if touch is :lift(finger, at) and held[finger].1 < 4000.0 {
      spans[held[finger].0] = (held[finger].1, at)
    }
  }

  spans
}

test "with its triplets even, any song on any shoes is heard where it's saved" (
  sketches: List<Sketch>,
  leans: [Lean; 8],
) {
  (groove, file) = (as_tapped(Feel { leans: leans.list() }), sketched_song(sketches, 120))
  song = Song("", file)
  spans = spans_heard(touches_of(file, 3980, [groove], evens: [true], is_strict: true))

  // A saved tick is 500/960 ms, and the nearest is within half of one.
  for note in Song("", write_midi(lend(groove, song.file, song.triplets))).notes {
    (start, end) = spans[note.pitch]
    expect (start * 1.92 - F64(note.start)).abs() < 0.501
      and (end * 1.92 - F64(note.end)).abs() < 0.501
  }
}

test "however the switch and the feel change, each note is played once and none is out of turn" (
  sketches: List<Sketch>,
  feels: List<[Lean; 8]>,
  flips: List<Bool>,
) {
  grooves = feels.map(leans => as_tapped(Feel { leans: leans.list() })) + [skipping]
  file = sketched_song(sketches, 120)
  touches = touches_of(file, 4000, grooves, evens: flips + [true], is_strict: true)
  (notes, spans) = (Song("", file).notes, spans_heard(touches))
  starts = presses(touches)
  expect starts.count(at => at < 4000.0) == notes.size and starts[notes.size] == 4000.0

  var heard = List<(Size, F64)>()
  for note in notes {
    heard += [(note.start, spans[note.pitch].0), (note.end, spans[note.pitch].1)]
  }

  heard.sort_by(it => it.0)
  for i in 1..heard.size {
    ((last_tick, last_time), (tick, time)) = (heard[i - 1], heard[i])
    expect if tick == last_tick { time == last_time } else { time > last_time }
  }
}

test "after a rush through a thousand bars, a triplet is heard evenly" {
  rush = [tempo_at(0, 1), tempo_at(480_000, 500_000)]
  file = one_track(notes_at([480_000, 480_040, 480_080]) + rush, end: 480_480)
  expect in_words(presses(touches_of(file, 1900, [swung], evens: [true]))) == "4.0 170.7 337.3"
}
