import test_tabs { BrowserTab, open_tab }
import ../helpers { FakeSpeaker, keep_a_take_set_right }
import ../sound/speaker { Speaker }

with test_tabs

// Its only note is on the first "&", and a step is 200 ms.
fn open_with_one_note() -> BrowserTab {
  tab = open_tab("/")
  tab.click("Clear")
  tab.click("Brush, bar 1, the & of 1")
  tab.type("Tempo", "150")
  tab
}

// Saves the WAV, and gives its samples, each of which is two bytes.
fn saved_samples(tab: BrowserTab) -> List<u8> {
  tab.click("Share")
  tab.click("Save eight bars as a WAV")
  [file] = tab.downloads() else panic("there should be one download")
  expect file.name == "dance.wav"
  file.body[44..].list()
}

fn ms_to_first_sound(samples: [u8]) -> Int {
  first_sound = samples.find_where(byte => byte != 0) else panic("it's all silent")
  first_sound / 2 * 1000 / 44_100
}

test "the sound file has the pattern, with the lilt and at the tempo" {
  set_time_limit(120s)
  samples = saved_samples(open_with_one_note())

  // Eight bars are 12.8 seconds, and the note comes 1.32 steps in.
  expect samples.size / 2 == 564_480
  expect ms_to_first_sound(samples) == 264
}

test "the sound file has the blend and the exaggeration too, in its last two bars" {
  set_time_limit(120s)
  tab = open_with_one_note()
  tab.type("Blend with", "Aunt Rosa")
  tab.type("Blend", "25")
  tab.type("Exaggerate", "200")
  samples = saved_samples(tab)

  // Bar 7 begins at 9.6 seconds, and the note leans by twice 205 ticks, so it's 1.41 steps in.
  expect ms_to_first_sound(samples[2 * 423_360..]) == 282
}

test "the sound file has the reading that was chosen" with Speaker = FakeSpeaker {} {
  set_time_limit(120s)
  tab = open_with_one_note()
  keep_a_take_set_right(tab)

  // The note comes 1.333 steps in.
  expect ms_to_first_sound(saved_samples(tab)) == 266
}
