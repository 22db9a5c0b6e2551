import json
import test_tabs { BoundingBox, BrowserTab, css, open_blank_tab, wait }
import ./rules/dance { Dance }
import ./rules/shoes { Shoes }
import ./rules/takes { Pace, Take, Tap }
import ./sound/performance { Touch }
import ./sound/speaker { Speaker }
import ./sound/synth { Sound }

pub data FakeSpeaker { lag: F64 = 0.0 }

pub FakeSpeaker is Speaker {
  fn wake(self) -> Speaker.wake { :ready }
  fn latency(self) -> F64 { @lag }
  fn play(self, _sound: Sound, _heard_at: F64) {}
  fn prepare(self, _sound: Sound) {}
  fn perform(self, _touches: List<Touch>, _began_at: F64) {}
  fn echo_tap(self) {}
  fn hush(self) {}
}

// When each sound of one kind was to be heard, in whole milliseconds after the first.
pub fn times_of(sound: Sound) -> List<Int> {
  times = Speaker.play.calls.filter(it => it.args.sound == sound).map(it => it.args.heard_at)
  times.map(time => (time - times[0]).round().to_int_clamped())
}

// The figures under the grid's first bar.
pub fn leans_shown(tab: BrowserTab) -> Text { tab.texts(css(".bar:first-child .lean")).join(" ") }

// The figures under a chart of taps. The dialog has one chart, and `main` has another.
pub fn habit(tab: BrowserTab, within: Str = "dialog") -> Text {
  tab.texts(css("{within} .habit .figure")).join(" ")
}

pub fn is_on(tab: BrowserTab, control: Str) -> Bool {
  tab.attribute(control, "aria-pressed") == "true"
}

pub fn is_inside(inner: BoundingBox, outer: BoundingBox) -> Bool {
  outer.x <= inner.x <= outer.x + outer.width - inner.width
    and outer.y <= inner.y <= outer.y + outer.height - inner.height
}

// At the Brisk speed, a step is 300 ms.
pub fn start_the_click(tab: BrowserTab, pace: Pace = :brisk) {
  tab.click("Tap your own")
  tab.click("{pace.label} {pace.beats_a_minute}")
  tab.click("Start the click")
}

// The first bar begins this long after the button is pressed, if the speaker has no lag. That's the
// time for a timer to be late, a pause, and a bar of count-in.
pub fn ms_to_first_bar(pace: Pace) -> Int { 120 + 400 + 8 * pace.step_ms }

// Takes the step `tap` at each of these times, which are in milliseconds after the first bar
// begins. The click has to have just been started, at this pace.
pub fn tap_at(times: [Int], tap: fn(), pace: Pace = :brisk) {
  var last = -ms_to_first_bar(pace)
  for time in times {
    wait(Duration.from_ms(time - last))
    tap()
    last = time
  }
}

// All 32 steps are `delay` milliseconds late, and each "&" is `swing` later still.
pub fn steady_times(delay: Int, swing: Int, step_ms: Int = 300) -> List<Int> {
  List.filled_by(32, step => step * step_ms + delay + step % 2 * swing)
}

// Four bars that are 30 ms late, with each "&" 75 ms later still.
pub fn swung_times() -> List<Int> { steady_times(30, 75) }

pub fn tap_a_take(tab: BrowserTab, times: [Int], pace: Pace = :brisk) {
  tab.set_frame_rate(4)
  start_the_click(tab, pace: pace)
  tap_at(times, () => tab.press("space"), pace: pace)
  wait(13s)
}

// Keeps a swing whose "&"s are a third of a step late, which was first read as snatching them.
pub fn keep_a_take_set_right(tab: BrowserTab) {
  tap_a_take(tab, steady_times(150, 100))
  tab.click("Try “An easy swing”")
  tab.type("Who tapped?", "Nana")
  tab.click("Dance on these shoes")
}

pub fn open_wearing(tapped: Take, dance: Dance = Dance {}) -> BrowserTab {
  own: List<Shoes> = [Shoes { id: "own", name: "Own", leather: :gold, tapped }]
  tab = open_blank_tab()
  tab.store(:local, "shoes", json.encode(own))
  tab.store(:local, "dance", json.encode(Dance { ..dance, lead: "own" }))
  tab.visit("/")
  tab
}

fn open_on_taps(times: [Int]) -> BrowserTab {
  open_wearing(Take { pace: :brisk, taps: times.map(time => Tap(time)) })
}

pub fn open_on_swing() -> BrowserTab { open_on_taps(swung_times()) }

// Each beat is 30 ms late, and each "&" is 60 ms early.
pub fn open_on_snatch() -> BrowserTab { open_on_taps(steady_times(30, -90)) }

pub fn open_song(tab: BrowserTab, file: [u8], name: Str = "tune.mid") {
  tab.add_file(name, "audio/midi", file)
  tab.type(css("input[type=file]"), name)
}

// Copies the link, and returns it as an address on this site.
pub fn share(tab: BrowserTab) -> Text {
  tab.click("Share")
  tab.click("Copy")
  link = tab.copied() else panic("nothing was copied")
  expect link == tab.value("Link")
  tab.click("Done")
  "/#{link.cut('#').1 else panic("the link has no dance")}"
}
