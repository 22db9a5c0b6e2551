// Plays the dance or the song, and keeps track of where it has got to.
import widgets/toasts
import ../rules/dance { ticks_to_ms }
import ../rules/pattern { column_of }
import ../rules/playhead { Playhead }
import ../song/song { Song }
import ../sound/band { sounds_on }
import ../sound/performance { Cue, Performance, sound_of }
import ../sound/speaker { Speaker, is_in_time, now, soonest, wait_to_play }
import ./stand
import ./studio

// The step that's being heard, and how far it is toward the next, from 0 to 1.
pub data Position { step: Int, progress: F64 }

// After a stall of more milliseconds than this, as when a laptop has slept, nobody is keeping the
// beat any more. The band then goes on from where it was.
const longest_stall = 5000.0

// A song is handed to the speaker this much at a time.
const passage_length = 25ms

pub var is_playing = false
pub var position: Position? = none
var cues: List<Cue> = []

// A band that has stopped will begin again at step 0.
pub live step_reached = @position?.step else 0
pub live column = @position.map(it => column_of(it.step))

pub fn toggle() {
  if @is_playing { stop() } else { start() }
}

pub fn start() { @is_playing = true }

pub fn stop() {
  @is_playing = false
  @position = none
  @cues.clear()
  Speaker.hush()
}

pub fn wake_speaker() {
  if await Speaker.wake() is not :ready {
    toasts.show(
      "This browser won’t play sound just now, so you’ll only see the beat.",
      kind: :warning,
    )
  }
}

task play_the_band {
  run while @is_playing

  await wake_speaker()
  if stand.song is some(song) { await play_song(song) } else { await play_steps() }
}

fn play_steps() {
  var playhead = Playhead(studio.groove), heard_at = soonest()
  _ = playhead.advance(studio.groove)
  loop {
    await wait_to_play(heard_at)
    step = playhead.step
    if now() - heard_at > longest_stall { heard_at = soonest() }

    // After a stall, the steps that were missed are dropped, and not played all in a heap.
    if is_in_time(heard_at) {
      for sound in sounds_on(step, studio.dance.pattern) { Speaker.play(sound, heard_at) }
    }

    length = ticks_to_ms(playhead.advance(studio.groove), studio.dance.tempo)
    @cues.retain(cue => cue.heard_at + cue.length > now())
    @cues.push(Cue { step, heard_at, length })
    heard_at += length
  }
}

fn play_song(song: Frozen<Song>) {
  for sound in Set.of(song.notes.map(sound_of)) {
    Speaker.prepare(sound)

    // This lets the page answer meanwhile.
    await sleep(0ms)
  }

  var performance = Performance(song, studio.groove, song.kept_even(stand.is_even))
  var began_at = soonest(), until = 0.0
  loop {
    horizon = soonest() + F64(passage_length.ms())
    if now() - (began_at + until) > longest_stall { began_at = horizon - until }
    until = horizon - began_at
    earliest = now() + Speaker.latency() - began_at
    passage = performance.play(studio.groove, song.kept_even(stand.is_even), earliest, until)
    if not passage.touches.is_empty() { Speaker.perform(passage.touches, began_at) }
    @cues.retain(cue => cue.heard_at + cue.length > now())
    for cue in passage.cues { @cues.push(Cue { ..cue, heard_at: began_at + cue.heard_at }) }
    await sleep(passage_length)
  }
}

task follow_the_band {
  run while @is_playing

  loop {
    time = await Window.next_frame()
    cue = @cues.last_where(it => it.heard_at <= time) else continue
    @position = Position { step: cue.step, progress: min((time - cue.heard_at) / cue.length, 1.0) }
  }
}
