// The browser's own speaker.
import browser
import ./speaker { Speaker, now }
import ./synth { Sound, band_volume, render, sample_rate }

var audio: AudioContext? = none
var buffers = Map<Sound, AudioBuffer>()

// Every sound goes through this, so that they can all be cut off at once.
var bus: GainNode? = none

// The audio clock less the page's, in seconds.
var clock_gap = 0.0

// When the last sound that was played is due, on the page's clock and on the audio clock.
var last_heard_at = 0.0
var last_start = 0.0

pub data WebAudio {}

pub WebAudio is Speaker {
  fn wake(self) -> Speaker.wake {
    if await start_audio() { :ready } else { :unavailable }
  }

  fn latency(self) -> F64 {
    context = running_context() else return 0.0
    max((context.current_time - audio_time(context, now())) * 1000.0, 0.0)
  }

  fn play(self, sound: Sound, heard_at: F64) {
    context = running_context() else return
    start_on_time(context, source_for(context, sound), heard_at)
  }

  fn echo_tap(self) {
    context = running_context() else return
    source_for(context, :tap).start(context.current_time)
  }

  fn hush(self) { close_bus() }
}

fn start_audio() -> Bool {
  if not window.supports("AudioContext") { return false }
  context = @audio else AudioContext(latency_hint: :interactive)
  @audio = context
  await context.resume() catch _ { return false }

  // The clocks can't be compared until the device has begun to play. One that's slow to begin
  // shouldn't hold up the dance, and only misses the first notes.
  deadline = now() + 400.0
  while context.current_time < 0.05 and now() < deadline { await sleep(10ms) }
  true
}

// Sounds that were given to a suspended context would all go off together when it resumed. A
// context also says that it's running before its device has begun. Its clock then reads all zeros,
// and a sound that was timed by that would go off much later, in the middle of the dance.
fn running_context() -> AudioContext? {
  context = try @audio
  has_begun = context.get_output_timestamp().performance_time != 0.0
  if context.state == :running and has_begun { context } else { none }
}

// Each reading of the two clocks is a little off, and that would blur the very leans that the page
// is about. So readings are averaged, unless there's a real jump, as when headphones are put on.
fn audio_time(context: AudioContext, page_time: F64) -> F64 {
  stamp = context.get_output_timestamp()
  reading =
    (stamp.context_time else context.current_time) - (stamp.performance_time else now()) / 1000.0
  error = reading - @clock_gap
  @clock_gap += if error.abs() > 0.03 { error } else { error * 0.01 }
  page_time / 1000.0 + @clock_gap
}

// Making the sound may have used up its notice, and the audio clock may have jumped since the last.
fn start_on_time(context: AudioContext, source: AudioBufferSourceNode, heard_at: F64) {
  start = audio_time(context, heard_at)
  is_out_of_turn = heard_at > @last_heard_at and start <= @last_start
  if start < context.current_time or is_out_of_turn { return }
  source.start(start)
  @last_heard_at = heard_at
  @last_start = start
}

fn source_for(context: AudioContext, sound: Sound) -> AudioBufferSourceNode {
  source = AudioBufferSourceNode(context, buffer: buffer_for(context, sound))
  source.connect(open_bus(context))
  source
}

fn buffer_for(context: AudioContext, sound: Sound) -> AudioBuffer {
  if @buffers.get(sound) is some(known) { return known }
  samples = render(sound)
  buffer = context.create_buffer(1, samples.size, sample_rate)
  buffer.copy_to_channel(samples, 0)
  @buffers[sound] = buffer
  buffer
}

fn open_bus(context: AudioContext) -> GainNode {
  if @bus is some(open) { return open }
  fresh = GainNode(context, gain: band_volume)
  fresh.connect(context.destination)
  @bus = fresh
  fresh
}

// The bus fades quickly, since cutting it dead would pop.
fn close_bus() {
  closing = @bus.take() else return
  closing.gain.set_target_at_time(0, closing.context.current_time, 0.02)
}
