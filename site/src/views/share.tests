import test_tabs { open_tab }
import ../helpers { FakeSpeaker, keep_a_take_set_right }
import ../sound/speaker { Speaker }

test "the sound file has the pattern, with the lilt and at the tempo" with test_tabs {
  set_time_limit(120s)
  tab = open_tab("/")
  tab.click("Clear")
  tab.click("Brush, bar 1, the & of 1")
  tab.type("Tempo", "150")
  tab.click("Share")
  tab.click("Save eight bars as a WAV")
  [file] = tab.downloads() else panic("there should be one download")
  expect file.name == "dance.wav"

  // Eight bars are 12.8 seconds, and the note comes 1.32 steps of 200 ms in.
  samples = file.body[44..]
  expect samples.size / 2 == 564_480
  first_sound = samples.find_where(byte => byte != 0) else panic("the file is silent")
  expect first_sound / 2 * 1000 / 44_100 == 264
}

test "the sound file has the blend and the exaggeration too, in its last two bars" with test_tabs {
  set_time_limit(120s)
  tab = open_tab("/")
  tab.click("Clear")
  tab.click("Brush, bar 1, the & of 1")
  tab.type("Tempo", "150")
  tab.type("Blend with", "Aunt Rosa")
  tab.type("Blend", "25")
  tab.type("Exaggerate", "200")
  tab.click("Share")
  tab.click("Save eight bars as a WAV")
  [file] = tab.downloads() else panic("there should be one download")

  // Bar 7 begins at 9.6 seconds, and the note leans by twice 205 ticks, so it's 1.41 steps in.
  samples = file.body[44 + 2 * 423_360..]
  first_sound = samples.find_where(byte => byte != 0) else panic("the last bars are silent")
  expect first_sound / 2 * 1000 / 44_100 == 282
}

test "the sound file has the reading that was chosen" with test_tabs, Speaker = FakeSpeaker {} {
  set_time_limit(120s)
  tab = open_tab("/")
  tab.click("Clear")
  tab.click("Brush, bar 1, the & of 1")
  tab.type("Tempo", "150")
  keep_a_take_set_right(tab)
  tab.click("Share")
  tab.click("Save eight bars as a WAV")
  [file] = tab.downloads() else panic("there should be one download")

  // The note comes 1.333 steps of 200 ms in.
  first_sound = file.body[44..].find_where(byte => byte != 0) else panic("the file is silent")
  expect first_sound / 2 * 1000 / 44_100 == 266
}
