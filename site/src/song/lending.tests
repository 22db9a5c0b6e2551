import ../rules/family { grandfather }
import ../rules/feel { Feel, Lean }
import ../rules/groove { Strength }
import ./feels { drag, leaning_by, skip, snatch, swing }
import ./reader { read_midi }
import ./samples {
  Jotting, Sketch, Timed, close_neighbors, finely_timed, five_notes, jotted_track, midi_file,
  notes_at, one_track, sketched_song, slow_pause, slowing_triplet, tempo_at, track_chunk,
  triplet_against, triplet_and_pair, unended_note,
}
import ./song { Song }
import ./triplets { no_triplets }
import ./writer { write_midi }

const mild_snatch = leaning_by(-250)

fn saved(file: [u8], feel: Feel, strength: Strength = 100) -> Midi {
  read_midi(write_midi(lend(Groove(feel, strength), read_midi(file), no_triplets)))
}

fn ticks(track: Track) -> List<Int> { track.events.map(event => Int(event.tick)) }

fn starts(file: Midi) -> List<Int> {
  file.tracks[0].events.filter(event => event.message.starts_note()).map(event => Int(event.tick))
}

test "five notes are swung, and each end is still before the next start" {
  var wanted = notes_at([0, 300], length: 300)
  wanted += notes_at([600, 780], length: 180) + notes_at([960], length: 300)
  expect write_midi(saved(five_notes(), swing)) == one_track(wanted, end: 3840, division: 960)
}

test "a song takes the exaggeration, and the easing off" {
  expect starts(saved(five_notes(), swing, strength: 0)) == [0, 240, 480, 720, 960]
  expect starts(saved(five_notes(), swing, strength: 150)) == [0, 330, 660, 810, 960]
  expect starts(saved(five_notes(), skip, strength: 250)) == [0, 444, 888, 924, 960]
  short = one_track(notes_at([60], length: 1))
  expect ticks(saved(short, skip, strength: 250).tracks[0]) == [888, 889]
}

test "beat 1's lean is taken off every step's" {
  file = one_track(notes_at([0, 120, 240, 360, 450, 480]), end: 510)
  expect starts(saved(file, drag)) == [0, 1056, 1920, 2976, 3648, 3840]
}

test "a triplet, a pedal and a lyric move, and the tempos stay put" {
  file = saved(slowing_triplet(), swing)
  expect ticks(file.tracks[0]) == [0, 480]
  expect ticks(file.tracks[1]) == [0, 400, 400, 600, 600, 720, 720, 960]
  expect file.format == 1 and file.tracks.map(track => track.end) == [3840, 3840]
}

test "a finely timed file keeps its ticks, and a half rounds up" {
  file = saved(finely_timed(), swing)
  expect file.division == 9600 and starts(file) == [3, 3000, 6000, 6002, 6002]
  expect file.tracks[0].events.map(event => event.message)
    == read_midi(finely_timed()).tracks[0].events.map(event => event.message)
}

test "ticks are made finer up to 4,095 to a quarter note" {
  divisions =
    [1, 4095, 4096].map(it => saved(one_track(notes_at([0]), division: it), swing).division)
  expect divisions == [8, 32_760, 4096]
}

test "an event can pass a change of tempo, and keeps its old order if they meet" {
  file = one_track(notes_at([60], length: 1) + [tempo_at(70, 400_000), tempo_at(75, 300_000)])
  events = saved(file, swing).tracks[0].events
  expect events.map(event => (Int(event.tick), event.message is :tempo(_)))
    == [(560, true), (600, false), (600, true), (606, false)]
}

test "a track's end waits for a change of tempo that it would have passed" {
  track = saved(one_track(notes_at([0]) + [tempo_at(60, 400_000)], end: 60), mild_snatch).tracks[0]
  expect ticks(track) == [0, 180, 480] and track.end == 480
}

test "notes that are a tick apart in two tracks are saved in the order of their ticks" {
  expect saved(close_neighbors(), swing).tracks.map(ticks) == [[0, 100, 606, 666], [600, 660]]
}

test "a note with no end lasts until its track's, though that waits for a change of tempo" {
  file = saved(unended_note(), snatch)
  expect ticks(file.tracks[0]) == [0, 480] and file.tracks[0].end == 480
  expect ticks(file.tracks[1]) == [0, 336, 336, 960]
}

test "a note that starts with a slow tempo leans past it" {
  events = saved(slow_pause(), swing).tracks[0].events
  expect events[2..4].map(event => (Int(event.tick), event.message.starts_note()))
    == [(3360, false), (3480, true)]
}

test "the longest rest can be saved at the finest ticks" {
  division = each(4095, 32_767)
  file = saved(one_track(notes_at([0], length: 0), end: 8000 * division, division: division), skip)
  expect file.tracks[0].end == 8000 * file.division
}

// This follows README.md's "Where a song's events go", in 2,000ths of a tick.
fn plainly_moved(tick: Int, leans: [Int], division: Int, scale: Int) -> Int {
  var step = 0
  while (step + 1) * division <= 2 * tick { step += 1 }
  (gone, left) = (2 * tick - step * division, (step + 1) * division - 2 * tick)
  shift = left * (leans[step % 8] - leans[0]) + gone * (leans[(step + 1) % 8] - leans[0])
  exact = (tick * 2000 + shift) * scale
  exact / 2000 + if exact % 2000 >= 1000 { 1 } else { 0 }
}

test "any song on any shoes is saved as a plain model says" (
  jottings: List<Jotting>,
  leans: [Lean; 8],
  strength: Strength,
) {
  feel = Feel { leans: leans.list() }
  for (division, scale) in [(7, 8), (120, 8), (4097, 1)] {
    file =
      midi_file([jotted_track(jottings), jotted_track(jottings.reversed())], division: division)
    (groove, after) = (Groove(feel, strength), saved(file, feel, strength: strength))
    for number, track in read_midi(file).tracks {
      var wanted = List<Event>(), end = plainly_moved(track.end, groove.leans, division, scale)
      for event in track.events {
        var tick = event.tick * scale
        if event.message is not :tempo(_) {
          tick = plainly_moved(event.tick, groove.leans, division, scale)
        }

        wanted.insert(wanted.count(other => other.tick <= tick), Event { ..event, tick })
        end = max(end, tick)
      }

      expect after.tracks[number].events == wanted and after.tracks[number].end == end
    }
  }
}

fn saved_even(file: [u8], feel: Feel, strength: Strength = 100) -> Midi {
  song = Song("", file)
  read_midi(write_midi(lend(Groove(feel, strength), song.file, song.triplets)))
}

test "a triplet is kept even, and the notes after it are swung" {
  file = triplet_and_pair()
  var wanted = notes_at([0, 320, 640], length: 320)
  wanted += notes_at([960], length: 600) + notes_at([1560], length: 360)
  expect write_midi(saved_even(file, swing)) == one_track(wanted, end: 3840, division: 960)
  expect starts(saved_even(file, skip)) == [0, 320, 640, 960, 1680]
  expect starts(saved_even(file, swing, strength: 0)) == [0, 320, 640, 960, 1440]
}

test "a triplet shares out its beat, wherever that now begins and ends" {
  file = saved_even(one_track(notes_at([0, 40, 80, 120, 160, 200], length: 40)), drag)
  expect starts(file) == [0, 352, 704, 1056, 1344, 1632]
  expect ticks(file.tracks[0]).last() == 1920
}

test "a triplet's chords are even, and an end in a later beat keeps its lilt" {
  var events = List<Timed>()
  for pitch in [u8(60), 64] {
    events += notes_at([0, 40], pitch: pitch) + notes_at([80], length: 100, pitch: pitch)
  }

  file = saved_even(one_track(events), swing)
  expect starts(file) == [0, 0, 320, 320, 640, 640]
  expect ticks(file.tracks[0]) == [0, 0, 240, 240, 320, 320, 560, 560, 640, 640, 1560, 1560]
}

test "the drums' triplet is even, and the bass is swung" {
  drums = notes_at([120, 160, 200], length: 40, channel: 10)
  bass = notes_at([0, 120], length: 120) + notes_at([240, 300], length: 60)
  file = saved_even(midi_file([track_chunk(drums, 480), track_chunk(bass, 480)]), swing)
  expect starts(file) == [960, 1280, 1600]
  expect ticks(file.tracks[1]) == [0, 960, 960, 1920, 1920, 2520, 2520, 2880]
}

// The saved ticks of what's played against a triplet, which has to have stayed even.
fn against_a_triplet(others: [Timed], feel: Feel) -> List<Int> {
  file = saved_even(triplet_against(others), feel)
  expect ticks(file.tracks[0]) == [0, 320, 320, 640, 640, 960]
  ticks(file.tracks[1])
}

test "a note in a triplet's beat keeps its lilt, if that leaves it a quarter of its distance" {
  expect against_a_triplet(notes_at([60]), swing) == [600, 780]
  gentle = leaning_by(200)
  expect against_a_triplet(notes_at([60]), gentle) == [576, 768]
  nearly = leaning_by(331)
  expect against_a_triplet(notes_at([60]), nearly) == [600, 799]
}

test "a note that starts or ends with a triplet's stays with it" {
  expect against_a_triplet(notes_at([20, 80], length: 20), swing) == [200, 320, 640, 840]
}

test "a staccato triplet straightens the & that one of its notes ends on" {
  file = midi_file([
    track_chunk(notes_at([0, 40, 80], length: 20), 480),
    track_chunk(notes_at([0, 60], length: 60), 480),
  ])

  expect ticks(saved(file, swing).tracks[1]) == [0, 600, 600, 960]
  expect saved_even(file, swing).tracks.map(ticks)
    == [[0, 160, 320, 480, 640, 800], [0, 480, 480, 960]]
}

test "a note stays clear of a triplet's note that it would have met or passed" {
  meeting = leaning_by(333)
  expect against_a_triplet(notes_at([60]), meeting) == [600, 800]
  expect against_a_triplet(notes_at([60]), skip) == [600, 840]
  expect against_a_triplet(notes_at([50, 70], length: 10), skip) == [580, 600, 620, 640]
  expect against_a_triplet(notes_at([45, 85], length: 5), mild_snatch) == [330, 340, 650, 660]
}

test "a note stays clear of the next beat too, but only in a triplet's beat" {
  hardest = leaning_by(850)
  expect against_a_triplet(notes_at([110, 230], length: 5), hardest) == [940, 950, 1908, 1914]
}

test "in a beat that has under a quarter of its length, all is even" {
  squeezed = Feel { leans: [0, 400, 800, -50, -800, -400, 0, 0] }
  file = one_track(notes_at([120, 160, 200], length: 40) + notes_at([180], pitch: 64))
  expect starts(saved_even(file, squeezed)) == [1344, 1408, 1440, 1472]
}

test "a pedal and a lyric move as a note does in a triplet's beat, and a tempo stays put" {
  others: List<Timed> = [(40, [0xb0, 64, 127]), tempo_at(60, 400_000), (60, [0xff, 5, 1, 'a'])]
  expect against_a_triplet(others, skip) == [320, 480, 600]
}

test "a track's end moves as any event does, whether or not it's also a note's end" {
  (pedal, unended): (Timed, Timed) = ((100, [0xb0, 64, 0]), (80, [0x90, 64, 100]))
  (long, short) = (notes_at([0, 40, 80], length: 20), notes_at([0, 40, 80], length: 10))
  songs = [(long, swing), (long, mild_snatch), (short, swing), (short + [unended], swing)]
  ends = songs.map(((jotted, feel)) => {
    track = saved_even(one_track(jotted + [pedal], end: 100), feel).tracks[0]
    (ticks(track).reversed()[..2].list(), Int(track.end))
  })

  expect ends == [([800, 800], 800), ([800, 800], 800), ([840, 720], 840), ([800, 720], 800)]
}

test "what's written with a triplet's note goes with it, and a pedal stays on its own side" {
  ahead: List<Timed> = [(40, [0xc0, 5]), (40, [0xff, 5, 1, 'a'])]
  later: List<Timed> = [(60, [0xe0, 0, 70]), (79, [0xb0, 64, 0]), (180, [0xb0, 64, 127])]
  file = midi_file([
    track_chunk(ahead + notes_at([0, 40, 80], length: 40) + later, 480),
    track_chunk([(80, [0xff, 5, 1, 'b'])], 480),
  ])

  after = saved_even(file, swing)
  expect ticks(after.tracks[0]) == [0, 320, 320, 320, 320, 600, 638, 640, 640, 960, 1560]
  expect ticks(after.tracks[1]) == [640]
  expect after.tracks[0].events.map(event => event.message)
    == read_midi(file).tracks[0].events.map(event => event.message)
}

fn grandfathers() -> Feel { grandfather.feel() else panic("he has a feel") }

test "a short note on the & keeps a quarter of its length" {
  file = midi_file([
    track_chunk(notes_at([120, 160, 200], length: 40), 480),
    track_chunk(notes_at([180], length: 15), 480),
  ])

  after = saved_even(file, grandfathers())
  expect starts(after) == [960, 1280, 1599] and ticks(after.tracks[1]) == [1559, 1589]
  expect against_a_triplet(notes_at([60, 180], length: 10), skip) == [600, 620, 1680, 1720]
  expect against_a_triplet(notes_at([60, 180], length: 10), snatch) == [360, 440, 1296, 1400]
}

test "six notes to a beat are all kept even, but five aren't" {
  six = saved_even(one_track(notes_at([0, 20, 40, 60, 80, 100], length: 19)), swing)
  expect ticks(six.tracks[0]) == [0, 152, 160, 312, 320, 472, 480, 632, 640, 792, 800, 952]
  five = saved_even(one_track(notes_at([0, 20, 40, 60, 80], length: 19)), skip)
  expect ticks(five.tracks[0]) == [0, 152, 240, 318, 320, 472, 600, 638, 640, 792]
}

test "a finely timed triplet keeps its ticks, and a half rounds up" {
  file = one_track(notes_at([0, 1500, 3000], length: 5), end: 18_000, division: 4500)
  expect ticks(saved_even(file, drag).tracks[0]) == [0, 6, 1650, 1656, 3300, 3306]
}

// The ticks at which a triplet's note starts, or ends within its beat.
fn plain_pins(song: Song) -> List<Int> {
  division = song.file.division
  var pins = List<Int>()
  for note in song.notes {
    beat = note.start / division
    struck = song.notes.filter(it => it.part == note.part).map(it => Int(it.start))
    thirds = [0, 1, 2].map(third => beat * division + third * division / 3)
    sixths = thirds + thirds.map(tick => tick + division / 6)
    is_triplet =
      [thirds, sixths].any(ticks => ticks.has(note.start) and ticks.all(tick => struck.has(tick)))
    if is_triplet { pins.push(note.start) }
    if is_triplet and note.end / division == beat { pins.push(note.end) }
  }

  pins
}

// Where a tick would be if its beat were wholly even, in 2,000ths of a tick.
fn plainly_even(tick: Int, leans: [Int], division: Int) -> Int {
  (beat, gone) = (tick / division, tick % division)
  tick * 2000
    + (division - gone) * (leans[2 * beat % 8] - leans[0])
    + gone * (leans[(2 * beat + 2) % 8] - leans[0])
}

// This follows README.md's "Triplets", and gives the saved tick.
fn plainly_evened(tick: Int, pins: [Int], leans: [Int], division: Int, scale: Int) -> Int {
  var marks = pins.filter(pin => pin / division == tick / division)
  if not marks.is_empty() { marks.push((tick / division + 1) * division) }
  var place = plainly_moved(tick, leans, division, 2000)
  for mark in marks {
    at = plainly_even(mark, leans, division)
    distance = min((tick - mark).abs() * 2000 / 4, (plainly_even(tick, leans, division) - at).abs())
    if tick <= mark { place = min(place, at - distance) }
    if tick >= mark { place = max(place, at + distance) }
  }

  (place * scale + 1000) / 2000
}

test "any song's triplets on any shoes are saved as a plain model says, and nothing is out of turn" (
  sketches: List<Sketch>,
  leans: [Lean; 8],
  strength: Strength,
) {
  feel = Feel { leans: leans.list() }
  for (division, scale) in [(12, 8), (120, 8), (4104, 1)] {
    file = sketched_song(sketches, division)
    (song, after) = (Song("", file), saved_even(file, feel, strength: strength))
    (pins, groove) = (plain_pins(song), Groove(feel, strength))
    var places = List<(Int, Int)>()
    for number, track in song.file.tracks {
      wanted = track.events.map(event => {
        Event { ..event, tick: plainly_evened(event.tick, pins, groove.leans, division, scale) }
      })

      expect after.tracks[number].events == wanted
      for i, event in track.events { places.push((event.tick, wanted[i].tick)) }
    }

    places.sort()
    for i in 1..places.size {
      expect (places[i - 1].0 < places[i].0) == (places[i - 1].1 < places[i].1)
    }
  }
}
