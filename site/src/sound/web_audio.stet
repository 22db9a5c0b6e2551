// The browser's own speaker.
import browser
import ./performance { Touch, damping_ms }
import ./speaker { Speaker, now }
import ./synth { Sound, band_volume, length_in_ms, render, sample_rate }

var audio: AudioContext? = none
var buffers = Map<Sound, AudioBuffer>()

// Every sound goes through this, so that they can all be cut off at once.
var bus: GainNode? = none

// A song goes through this on its way to the bus, and is held up there for this many seconds.
var limiter: DynamicsCompressorNode? = none
const limiter_delay = 0.006

// A note of a song. The device works on it until `ends_at` on the audio clock, however quiet it is.
data Sounding { source: AudioBufferSourceNode, volume: GainNode, ends_at: F64 }

// The note that each of a song's fingers last pressed.
var fingers = Map<Int, Sounding>()

// The audio clock less the page's, in seconds.
var clock_gap = 0.0

// When the last sound that was played is due, on the page's clock and on the audio clock.
var last_heard_at = 0.0
var last_start = 0.0

pub data WebAudio {}

pub WebAudio is Speaker {
  fn wake(self) -> Speaker.wake {
    if await start_audio() { :ready } else { :unavailable }
  }

  fn latency(self) -> F64 {
    context = running_context() else return 0.0
    max((context.current_time - audio_time(context, now())) * 1000.0, 0.0)
  }

  fn play(self, sound: Sound, heard_at: F64) {
    context = running_context() else return
    source = source_for(context, sound, open_bus(context))
    _ = start_on_time(source, heard_at, audio_time(context, heard_at))
  }

  fn prepare(self, sound: Sound) { make_ahead(sound) }

  fn perform(self, touches: List<Touch>, began_at: F64) {
    context = running_context() else return
    play_touches(context, touches, began_at)
  }

  fn echo_tap(self) {
    context = running_context() else return
    source_for(context, :tap, open_bus(context)).start(context.current_time)
  }

  fn hush(self) { close_bus() }
}

fn start_audio() -> Bool {
  if not window.supports("AudioContext") { return false }
  context = @audio else AudioContext(latency_hint: :interactive)
  @audio = context
  await context.resume() catch _ { return false }

  // The clocks can't be compared until the device has begun to play. One that's slow to begin
  // shouldn't hold up the dance, and only misses the first notes.
  deadline = now() + 400.0
  while context.current_time < 0.05 and now() < deadline { await sleep(10ms) }
  true
}

// Sounds that were given to a suspended context would all go off together when it resumed. A
// context also says that it's running before its device has begun. Its clock then reads all zeros,
// and a sound that was timed by that would go off much later, in the middle of the dance.
fn running_context() -> AudioContext? {
  context = try @audio
  has_begun = context.get_output_timestamp().performance_time != 0.0
  if context.state == :running and has_begun { context } else { none }
}

// Each reading of the two clocks is a little off, and that would blur the very leans that the page
// is about. So readings are averaged, unless there's a real jump, as when headphones are put on.
fn audio_time(context: AudioContext, page_time: F64) -> F64 {
  stamp = context.get_output_timestamp()
  reading =
    (stamp.context_time else context.current_time) - (stamp.performance_time else now()) / 1000.0
  error = reading - @clock_gap
  @clock_gap += if error.abs() > 0.03 { error } else { error * 0.01 }
  page_time / 1000.0 + @clock_gap
}

// Making the sound may have used up its notice, and the audio clock may have jumped since the last.
// Then it's left out, and this returns false.
fn start_on_time(source: AudioBufferSourceNode, heard_at: F64, start: F64) -> Bool {
  is_out_of_turn = heard_at > @last_heard_at and start <= @last_start
  if start < source.context.current_time or is_out_of_turn { return false }
  source.start(start)
  @last_heard_at = heard_at
  @last_start = start
  true
}

// The clocks are only read once, so that the notes of a chord stay together.
fn play_touches(context: AudioContext, touches: [Touch], began_at: F64) {
  origin = audio_time(context, began_at) - limiter_delay
  for touch in touches {
    match touch {
      :press(finger, sound, loudness, at) => {
        volume = GainNode(context, gain: loudness)
        (source, start) = (source_for(context, sound, volume), origin + at / 1000.0)
        if not start_on_time(source, began_at + at, start) { continue }
        volume.connect(open_limiter(context))
        ends_at = start + F64(length_in_ms(sound)) / 1000.0
        @fingers[finger] = Sounding { source, volume, ends_at }
      }
      :lift(finger, at) => {
        // The note may have been left out, or pressed before the device had begun.
        if edit @fingers.get(finger) is some(note) {
          note.damp(max(origin + at / 1000.0, context.current_time))
        }
      }
    }
  }
}

// Fades it out from this time on, and then stops it.
fn Sounding.damp(edit self, time: F64) {
  fade = damping_ms / 1000.0
  if @ends_at <= time { return }
  @volume.gain.set_target_at_time(0, time, fade / 6.0)
  @ends_at = min(@ends_at, time + fade)
  @source.stop(@ends_at)
}

fn source_for(context: AudioContext, sound: Sound, output: AudioNode) -> AudioBufferSourceNode {
  source = AudioBufferSourceNode(context, buffer: buffer_for(context, sound))
  source.connect(output)
  source
}

fn make_ahead(sound: Sound) {
  context = @audio else return
  _ = buffer_for(context, sound)
}

fn buffer_for(context: AudioContext, sound: Sound) -> AudioBuffer {
  if @buffers.get(sound) is some(known) { return known }
  samples = render(sound)
  buffer = context.create_buffer(1, samples.size, sample_rate)
  buffer.copy_to_channel(samples, 0)
  @buffers[sound] = buffer
  buffer
}

fn open_bus(context: AudioContext) -> GainNode {
  if @bus is some(open) { return open }
  fresh = GainNode(context, gain: band_volume)
  fresh.connect(context.destination)
  @bus = fresh
  fresh
}

// A song can have any number of notes at once, so it's turned down while it's over full scale. A
// sudden crash gets partly past that, and the bus's own volume leaves room for it.
fn open_limiter(context: AudioContext) -> DynamicsCompressorNode {
  if @limiter is some(open) { return open }
  fresh = DynamicsCompressorNode(context, threshold: 0, knee: 0, ratio: 20, attack: 0)
  fresh.connect(open_bus(context))
  @limiter = fresh
  fresh
}

// The bus fades quickly, since cutting it dead would pop. A song's notes would go on behind it.
fn close_bus() {
  @limiter = none
  closing = @bus.take() else return
  time = closing.context.current_time
  closing.gain.set_target_at_time(0, time, 0.02)
  for _, edit note in @fingers { note.damp(time) }
  @fingers.clear()
}
