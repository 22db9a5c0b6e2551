// Plays a click, and takes down someone's taps.
import ../rules/bar { steps_per_bar }
import ../rules/takes { Pace, Shift, Take, Tap, most_taps, steps_per_take }
import ../sound/speaker { Speaker, is_in_time, now, soonest, wait_to_play }
import ./player

pub type Phase = closed | ready(was_interrupted: Bool) | tapping | reviewing(Take)

// These are in milliseconds. The first is time to get a finger ready before the count-in.
const pause_before = 400.0

// The pad stays until the tapping has stopped for this long, so that taps too many don't land on
// the buttons that are shown next. It's longer than the slowest beat.
const pause_after = 1200.0

// A tap's own sound would put the person off if it came back any later than this.
const longest_echo = 60.0

pub var phase = Phase.closed
pub var pace = Pace.easy
pub var taps: List<Tap> = []
pub live is_full = @taps.size == most_taps

// When the first bar begins, and when the pad was last tapped, on the page's clock.
var first_bar_at: F64? = none
var last_tap_at = 0.0

// How many steps have gone by since the first bar began. It's negative during the count-in.
pub var elapsed: F64? = none

live step_ms = F64(@pace.step_ms)

pub fn open() {
  player.stop()
  @phase = :ready(false)
}

pub fn close() {
  Speaker.hush()
  @phase = :closed
}

pub fn set_pace(pace: Pace) { @pace = pace }

pub fn begin() {
  @taps.clear()
  @first_bar_at = none
  @elapsed = none
  @phase = :tapping
}

pub fn start_over(was_interrupted: Bool = false) {
  Speaker.hush()
  @phase = :ready(was_interrupted)
}

// `time` is the event's own, since a busy page may run its handler a good while later.
pub fn tap(time: F64) {
  start = @first_bar_at else return
  if @phase != :tapping { return }
  @last_tap_at = time

  // Taps are taken down from a step before the count-in until two bars after the end.
  steps = (time - start) / @step_ms
  if @is_full or not (-F64(steps_per_bar + 1) <= steps <= F64(steps_per_take + 2 * steps_per_bar)) {
    return
  }

  @taps.push(Tap((time - start).round().to_int_clamped()))
  if Speaker.latency() < longest_echo { Speaker.echo_tap() }
}

fn finish() {
  Speaker.hush()
  @phase = :reviewing(Take { pace: @pace, taps: @taps })
}

pub fn choose_reading(shift: Shift) {
  if @phase is :reviewing(tapped) { @phase = :reviewing(tapped.with_shift(shift)) }
}

// Only the beats are clicked, which leaves the person free to put each "&" where they like.
task play_the_click {
  run while @phase == :tapping

  await player.wake_speaker()
  start = soonest() + pause_before + F64(steps_per_bar) * @step_ms
  @first_bar_at = start
  for step in -steps_per_bar..steps_per_take by 2 {
    heard_at = start + F64(step) * @step_ms
    await wait_to_play(heard_at)
    if @is_full { break }
    if is_in_time(heard_at) { Speaker.play(:click(step % steps_per_bar == 0), heard_at) }
  }

  while now() <= max(end_of_take(start), @last_tap_at) + pause_after { await sleep(50ms) }
  finish()
}

// After this time there's nothing left to tap.
fn end_of_take(start: F64) -> F64 {
  if @is_full { @last_tap_at } else { start + F64(steps_per_take) * @step_ms }
}

task follow_the_click {
  run while @phase == :tapping

  loop {
    time = await Window.next_frame()
    @elapsed = @first_bar_at.map(start => (time - start) / @step_ms)
  }
}

// Taps that go to another window are lost, so an unfinished take would be full of holes.
task stop_if_left {
  run while @phase == :tapping

  await Window.wait_for(["blur", "visibilitychange"])
  if @first_bar_at is some(start) and now() >= end_of_take(start) {
    finish()
  } else {
    start_over(was_interrupted: true)
  }
}
