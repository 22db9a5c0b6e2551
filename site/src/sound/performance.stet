// Goes round and round a song, and says what to play when. Its times are in milliseconds from
// when it began.
import ../rules/bar { is_beat, steps_per_bar, ticks_per_bar }
import ../rules/groove { Groove }
import ../song/beat { Beat }
import ../song/notes { Note }
import ../song/song { Song }
import ../song/stride { Stride }
import ../song/triplets { Triplets }
import ./synth { Sound, length_in_ms }

// Each note that's sounding takes a finger. With more than this, a device couldn't keep time.
const most_fingers = 256

// A key is silent this long after it's lifted.
pub const damping_ms = 150.0

// A step can last less than a microsecond, and the page couldn't keep up with that.
const most_steps_at_once = 256

pub type Touch =
  | press(finger: Int, sound: Sound, loudness: F64, at: F64)
  | lift(finger: Int, at: F64)

// A step that has been handed to the speaker. It lasts for `length` milliseconds.
pub data Cue { step: Int, heard_at: F64, length: F64 }

pub data Passage { touches: List<Touch> = [], cues: List<Cue> = [] }

// `held_until` is the tick at which its key is to be lifted.
data Finger { held_until: Size? = none, free_at: F64 = 0.0 }

// A triplet's second note depends on where its beat will end. So while triplets are kept even, both
// of a beat's steps are settled as it begins, and so are the triplets that it keeps.
data SettledBeat { beat: Beat, triplets: Frozen<Triplets> }

pub type Performance {
  song: Frozen<Song>,
  stride: Stride,
  settled: SettledBeat? = none,
  round_began: F64 = 0.0,
  next_note: Int = 0,
  fingers: List<Finger> = List.filled(most_fingers, Finger {}),
  passage: Passage = Passage {},
}

// Here and in `play`, `triplets` are those that are to be kept even.
pub fn Performance.new(
  song: Frozen<Song>,
  groove: Groove,
  triplets: Frozen<Triplets>,
) -> Performance {
  var performance = Performance { song, stride: Stride(groove, 0) }
  performance.begin_step(groove, triplets)
  performance
}

// All that's due by `until` and hasn't been given yet. A note before `earliest` is left out.
pub fn Performance.play(
  edit self,
  groove: Groove,
  triplets: Frozen<Triplets>,
  earliest: F64,
  until: F64,
) -> Passage {
  loop {
    @press_notes(earliest, until)
    if @time_at(@stride.to) > until { break }
    @move_on(groove)
    @begin_step(groove, triplets)
    if @passage.cues.size >= most_steps_at_once {
      if @skip_to(groove, until) { @begin_step(groove, triplets) }
      break
    }
  }

  replace(edit @passage, Passage {})
}

// When one of the groove's ticks is heard, in this round.
fn Performance.time_at(self, moment: Int) -> F64 { @round_began + @song.ms_at(moment) }

// When a tick of the file is heard, which has to be one that's been reached.
fn Performance.time_of(self, tick: Size) -> F64 {
  grain = match @settled {
    some(settled) => settled.beat.grain_of(tick, @song.file.division, settled.triplets)
    none => @stride.grain_of(tick, @song.file.division)
  }

  @round_began + @song.tempos.ms_at(grain)
}

// A triplet's third note can come before a late "&", so a settled beat is all reached at once.
fn Performance.reaches(self, tick: Size) -> Bool {
  (@settled?.beat.second else @stride).reaches(tick, @song.file.division)
}

// Goes to the next step, or round to the first.
fn Performance.move_on(edit self, groove: Groove) {
  if @settled is some(settled) and is_beat(@stride.step) {
    @stride = settled.beat.second
  } else if @stride.step + 1 < @song.bars * steps_per_bar {
    @stride = @stride.next(groove)
  } else {
    @round_began = @time_at(@stride.to)
    @stride = Stride(groove, 0)
    @next_note = 0
  }
}

fn Performance.begin_step(edit self, groove: Groove, triplets: Frozen<Triplets>) {
  if is_beat(@stride.step) {
    @settled = if triplets.is_empty() {
      none
    } else {
      SettledBeat { beat: Beat(@stride, groove), triplets }
    }
  }

  length = @song.ms_at(@stride.to) - @song.ms_at(@stride.from)
  @passage.cues.push(Cue { step: @stride.step, heard_at: @time_at(@stride.from), length })
  for finger in 0..most_fingers { @lift_if_due(finger) }
}

// Goes straight on to the bar that's being played at this time. It's false if it was there already.
fn Performance.skip_to(edit self, groove: Groove, time: F64) -> Bool {
  round_length = @song.ms_at(@song.bars * ticks_per_bar)
  rounds = ((time - @round_began) / round_length).floor()
  @round_began += rounds * round_length
  bar = (@song.bars - 1).partition_point(it => @time_at((it + 1) * ticks_per_bar) <= time)
  if rounds == 0.0 and bar * steps_per_bar <= @stride.step { return false }

  @stride = Stride(groove, bar)
  @next_note = @song.first_note_in(bar)
  for finger in 0..most_fingers {
    end = @fingers[finger].held_until else continue
    if rounds > 0.0 or end < @song.start_of(bar) { @lift(finger, @time_at(@stride.from)) }
  }

  true
}

fn Performance.press_notes(edit self, earliest: F64, until: F64) {
  while @next_note < @song.notes.size {
    note = @song.notes[@next_note]
    if not @reaches(note.start) { return }
    at = @time_of(note.start)
    if at > until { return }
    if at >= earliest and @fingers.find_where(it => it.free_at <= at) is some(finger) {
      @press(finger, note, at)
      @next_note += 1
    } else {
      // A step can have 300,000 notes, so those that can't be played are passed over together.
      playable_at =
        max(earliest, @fingers.map(it => it.free_at).min() else panic("there are fingers"))
      @next_note += @song.notes[@next_note..].partition_point(it => {
        @reaches(it.start) and @time_of(it.start) < playable_at
      })
    }
  }
}

fn Performance.press(edit self, finger: Int, note: Note, at: F64) {
  sound = sound_of(note)
  @passage.touches.push(:press(finger, sound, (F64(note.velocity) / 127.0).powi(2), at))

  // A drum rings on, however short its note is.
  held_until: Size? = if sound is :key(_) { note.end } else { none }
  @fingers[finger] = Finger { held_until, free_at: at + F64(length_in_ms(sound)) }
  @lift_if_due(finger)
}

// An end isn't timed until it's reached, so a change of feel can't put it out of turn.
fn Performance.lift_if_due(edit self, finger: Int) {
  end = @fingers[finger].held_until else return
  if @reaches(end) { @lift(finger, @time_of(end)) }
}

fn Performance.lift(edit self, finger: Int, at: F64) {
  @passage.touches.push(:lift(finger, at))
  @fingers[finger] = Finger { free_at: min(@fingers[finger].free_at, at + damping_ms) }
}

pub fn sound_of(note: Note) -> Sound {
  match note.voice {
    :stomp => :stomp
    :brush => :brush
    :cymbal => :cymbal
    else => :key(note.pitch)
  }
}
