// Plays the dance, and keeps track of where it has got to.
import widgets/toasts
import ../rules/dance { ticks_to_ms }
import ../rules/pattern { column_of }
import ../rules/playhead { Playhead }
import ../sound/band { sounds_on }
import ../sound/speaker { Speaker, is_in_time, now, soonest, wait_to_play }
import ./studio

// A step that has been handed to the speaker. It lasts for `length` milliseconds.
data Cue { step: Int, heard_at: F64, length: F64 }

// The step that's being heard, and how far it is toward the next, from 0 to 1.
pub data Position { step: Int, progress: F64 }

// After a stall of more milliseconds than this, as when a laptop has slept, nobody is keeping the
// beat any more. The band then goes on from where it was.
const longest_stall = 5000.0

pub var is_playing = false
pub var position: Position? = none
var cues: List<Cue> = []

pub live column = @position.map(it => column_of(it.step))

pub fn toggle() {
  if @is_playing { stop() } else { start() }
}

pub fn start() { @is_playing = true }

pub fn stop() {
  @is_playing = false
  @position = none
  @cues.clear()
  Speaker.hush()
}

pub fn wake_speaker() {
  if await Speaker.wake() is not :ready {
    toasts.show(
      "This browser won’t play sound just now, so you’ll only see the beat.",
      kind: :warning,
    )
  }
}

task play_the_band {
  run while @is_playing

  await wake_speaker()
  var playhead = Playhead(studio.groove), heard_at = soonest()
  _ = playhead.advance(studio.groove)
  loop {
    await wait_to_play(heard_at)
    step = playhead.step
    if now() - heard_at > longest_stall { heard_at = soonest() }

    // After a stall, the steps that were missed are dropped, and not played all in a heap.
    if is_in_time(heard_at) {
      for sound in sounds_on(step, studio.dance.pattern) { Speaker.play(sound, heard_at) }
    }

    length = ticks_to_ms(playhead.advance(studio.groove), studio.dance.tempo)
    @cues.retain(cue => cue.heard_at + cue.length > now())
    @cues.push(Cue { step, heard_at, length })
    heard_at += length
  }
}

task follow_the_band {
  run while @is_playing

  loop {
    time = await Window.next_frame()
    cue = @cues.last_where(it => it.heard_at <= time) else continue
    @position = Position { step: cue.step, progress: min((time - cue.heard_at) / cue.length, 1.0) }
  }
}
