import ../rules/feel { Feel, Lean }
import ../rules/groove { Strength }
import ./reader { read_midi }
import ./samples {
  Jotting, finely_timed, five_notes, jotted_track, midi_file, notes_at, one_track, slowing_triplet,
  tempo_at,
}
import ./writer { write_midi }

const swing = Feel { leans: [0, 250, 0, 250, 0, 250, 0, 250] }
const skip = Feel { leans: [0, 500, 0, 500, 0, 500, 0, 500] }
const drag = Feel { leans: [-100, -100, 100, 100, -100, -100, 100, 100] }
const snatch = Feel { leans: [0, -250, 0, -250, 0, -250, 0, -250] }

fn saved(file: [u8], feel: Feel, strength: Strength = 100) -> Midi {
  read_midi(write_midi(lend(Groove(feel, strength), read_midi(file))))
}

fn ticks(track: Track) -> List<Int> { track.events.map(event => Int(event.tick)) }

fn starts(file: Midi) -> List<Int> {
  file.tracks[0].events.filter(event => event.message.starts_note()).map(event => Int(event.tick))
}

test "five notes are swung, and each end is still before the next start" {
  var wanted = notes_at([0, 300], length: 300)
  wanted += notes_at([600, 780], length: 180) + notes_at([960], length: 300)
  expect write_midi(saved(five_notes(), swing)) == one_track(wanted, end: 3840, division: 960)
}

test "a song takes the exaggeration, and the easing off" {
  expect starts(saved(five_notes(), swing, strength: 0)) == [0, 240, 480, 720, 960]
  expect starts(saved(five_notes(), swing, strength: 150)) == [0, 330, 660, 810, 960]
  expect starts(saved(five_notes(), skip, strength: 250)) == [0, 444, 888, 924, 960]
  short = one_track(notes_at([60], length: 1))
  expect ticks(saved(short, skip, strength: 250).tracks[0]) == [888, 889]
}

test "beat 1's lean is taken off every step's" {
  file = one_track(notes_at([0, 120, 240, 360, 450, 480]), end: 510)
  expect starts(saved(file, drag)) == [0, 1056, 1920, 2976, 3648, 3840]
}

test "a triplet, a pedal and a lyric move, and the tempos stay put" {
  file = saved(slowing_triplet(), swing)
  expect ticks(file.tracks[0]) == [0, 480]
  expect ticks(file.tracks[1]) == [0, 400, 400, 600, 600, 720, 720, 960]
  expect file.format == 1 and file.tracks.map(track => track.end) == [3840, 3840]
}

test "a finely timed file keeps its ticks, and a half rounds up" {
  file = saved(finely_timed(), swing)
  expect file.division == 9600 and starts(file) == [3, 3000, 6000, 6002, 6002]
  expect file.tracks[0].events.map(event => event.message)
    == read_midi(finely_timed()).tracks[0].events.map(event => event.message)
}

test "ticks are made finer up to 4,095 to a quarter note" {
  divisions =
    [1, 4095, 4096].map(it => saved(one_track(notes_at([0]), division: it), swing).division)
  expect divisions == [8, 32_760, 4096]
}

test "an event can pass a change of tempo, and keeps its old order if they meet" {
  file = one_track(notes_at([60], length: 1) + [tempo_at(70, 400_000), tempo_at(75, 300_000)])
  events = saved(file, swing).tracks[0].events
  expect events.map(event => (Int(event.tick), event.message is :tempo(_)))
    == [(560, true), (600, false), (600, true), (606, false)]
}

test "a track's end waits for a change of tempo that it would have passed" {
  track = saved(one_track(notes_at([0]) + [tempo_at(60, 400_000)], end: 60), snatch).tracks[0]
  expect ticks(track) == [0, 180, 480] and track.end == 480
}

test "the longest rest can be saved at the finest ticks" {
  division = each(4095, 32_767)
  file = saved(one_track(notes_at([0], length: 0), end: 8000 * division, division: division), skip)
  expect file.tracks[0].end == 8000 * file.division
}

// This follows the ticket's words, in fractions of a tick whose denominator is 2,000.
fn plainly_moved(tick: Int, leans: [Int], division: Int, scale: Int) -> Int {
  var step = 0
  while (step + 1) * division <= 2 * tick { step += 1 }
  (gone, left) = (2 * tick - step * division, (step + 1) * division - 2 * tick)
  shift = left * (leans[step % 8] - leans[0]) + gone * (leans[(step + 1) % 8] - leans[0])
  exact = (tick * 2000 + shift) * scale
  exact / 2000 + if exact % 2000 >= 1000 { 1 } else { 0 }
}

test "any song on any shoes is saved as a plain model says" (
  jottings: List<Jotting>,
  leans: [Lean; 8],
  strength: Strength,
) {
  feel = Feel { leans: leans.list() }
  for (division, scale) in [(7, 8), (120, 8), (4097, 1)] {
    file =
      midi_file([jotted_track(jottings), jotted_track(jottings.reversed())], division: division)
    (groove, after) = (Groove(feel, strength), saved(file, feel, strength: strength))
    for number, track in read_midi(file).tracks {
      var wanted = List<Event>(), end = plainly_moved(track.end, groove.leans, division, scale)
      for event in track.events {
        var tick = event.tick * scale
        if event.message is not :tempo(_) {
          tick = plainly_moved(event.tick, groove.leans, division, scale)
        }

        wanted.insert(wanted.count(other => other.tick <= tick), Event { ..event, tick })
        end = max(end, tick)
      }

      expect after.tracks[number].events == wanted and after.tracks[number].end == end
    }
  }
}
