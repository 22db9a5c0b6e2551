// Plays sounds at given times. Those are in milliseconds on the page's clock, which frames and
// events use too, so that what's heard, what's drawn and what's tapped can all be compared.
import browser
import ./performance { Touch }
import ./synth { Sound }

pub port Speaker {
  // A browser only allows sound after a click or a key press, so call this in answer to one.
  wake() within 4s -> ready | unavailable

  // How many milliseconds a sound takes to reach the ear, and so how much notice `play` needs.
  latency() -> F64

  // A sound that would be late, or ahead of one that's due before it, is left out.
  play(sound: Sound, heard_at: F64)

  // Makes a sound ahead of time, so that making it uses up none of a note's notice.
  prepare(sound: Sound)

  // Plays some of a song, whose times count from `began_at`. It leaves out notes as `play` does.
  perform(touches: List<Touch>, began_at: F64)

  // Plays the sound of a tap, as soon as it can.
  echo_tap()

  // Cuts off all that's sounding, and all that's waiting to.
  hush()
}

pub fn now() -> F64 { window.performance.now() }

// A timer can be late by about this many milliseconds on a busy page.
const timer_slack = 120.0

// The soonest that a sound can be relied on to be heard.
pub fn soonest() -> F64 { now() + Speaker.latency() + timer_slack }

// Whether a sound that's handed over now can still reach the ear by this time. If not, it would be
// heard late, perhaps together with the next.
pub fn is_in_time(heard_at: F64) -> Bool { heard_at >= now() + Speaker.latency() }

// Waits until it's time to hand the speaker a sound that's to be heard at this time.
pub fn wait_to_play(heard_at: F64) {
  await sleep(Duration.from_ms((heard_at - soonest()).to_int_clamped(0, 60_000)))
}
