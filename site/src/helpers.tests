import test_tabs { BrowserTab, css }
import ./sound/speaker { Speaker }
import ./sound/synth { Sound }

pub data FakeSpeaker { lag: F64 = 0.0 }

pub FakeSpeaker is Speaker {
  fn wake(self) -> Speaker.wake { :ready }
  fn latency(self) -> F64 { @lag }
  fn play(self, _sound: Sound, _heard_at: F64) {}
  fn hush(self) {}
}

// When each sound of one kind was to be heard, in whole milliseconds after the first.
pub fn times_of(sound: Sound) -> List<Int> {
  times = Speaker.play.calls.filter(it => it.args.sound == sound).map(it => it.args.heard_at)
  times.map(time => (time - times[0]).round().to_int_clamped())
}

// The figures under the grid's first bar.
pub fn leans_shown(tab: BrowserTab) -> Text { tab.texts(css(".bar:first-child .lean")).join(" ") }

pub fn is_on(tab: BrowserTab, control: Str) -> Bool {
  tab.attribute(control, "aria-pressed") == "true"
}
