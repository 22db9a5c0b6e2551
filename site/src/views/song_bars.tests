import test_tabs { BrowserTab, css, open_tab, wait }
import ../helpers { FakeSpeaker, is_inside, leans_shown, open_on_snatch, open_on_swing, open_song }
import ../song/samples {
  five_notes, little_band, notes_at, one_track, slowing_triplet, triplet_and_pair, unended_note,
}
import ../sound/speaker { Speaker }

with test_tabs, Speaker = FakeSpeaker {}

// Where each stroke of a path begins and ends, in thousandths of a step.
fn lengths(tab: BrowserTab) -> List<Text> {
  strokes = tab.attribute(css(".lengths"), "d") else panic("that isn't a path")
  strokes.split('M').list()[1..].map(it => "{it.cut(' ').0} to {it.cut('H').1 else "nowhere"}")
}

// How far across its bar each stroke of a path begins, where a step is 1,000.
fn places(tab: BrowserTab, selector: Str) -> Text {
  strokes = tab.attribute(css(selector), "d") else panic("that isn't a path")
  strokes.split('M').list()[1..].map(stroke => stroke.cut(' ').0).join(" ")
}

test "each note is shown where it was written, and where it now falls" {
  tab = open_on_swing()
  open_song(tab, five_notes())
  expect places(tab, ".heads") == "0 625 1250 1625 2000"
  tab.type("Exaggerate", "200")
  expect places(tab, ".heads") == "0 750 1500 1750 2000"
  expect places(tab, ".pegs") == "0 500 1000 1500 2000"
  tab.click("On her own")
  expect places(tab, ".heads") == "0 500 1000 1500 2000"
  expect tab.texts(css(".bar .title, .octave, .again")) == ["Bar 1", "C4"]
}

test "the switch puts a triplet's notes on their pegs" {
  tab = open_on_swing()
  open_song(tab, triplet_and_pair())
  expect places(tab, ".heads") == "0 833 1500 2000 3250"
  tab.click("Keep triplets even")
  expect places(tab, ".heads") == "0 666 1333 2000 3250"
  expect places(tab, ".pegs") == "0 666 1333 2000 3000"
  tab.click("Keep triplets even")
  expect places(tab, ".heads") == "0 833 1500 2000 3250"
}

test "a note with no end is drawn as long as one that ends with its track" {
  tab = open_on_snatch()
  open_song(tab, unended_note())
  expect lengths(tab) == ["0 to 700", "0 to 700", "700 to 2000"]
}

test "the figures say how far each step leans at the song's own tempo" {
  tab = open_on_swing()
  open_song(tab, slowing_triplet())
  expect leans_shown(tab) == "0 +125 0 +125 0 +125 0 +125"
}

test "each drum that a song uses has a lane" {
  tab = open_on_swing()
  drums = notes_at([60], pitch: 36, channel: 10) + notes_at([120], pitch: 42, channel: 10)
  open_song(tab, one_track(drums))
  expect tab.texts(css(".bar .voice")) == ["Cymbal", "Stomp", "Lean"]
  expect (places(tab, ".stomp .heads"), places(tab, ".cymbal .heads")) == ("1250", "2000")
}

test "the bars that are shown, and the step that's lit, follow the band" {
  tab = open_on_swing()
  open_song(tab, one_track(notes_at([0, 540, 1080]), end: 1440))
  expect places(tab, ".bar + .bar .heads") == "1250"
  tab.click("Play")
  wait(2700ms)
  expect tab.texts(css(".bar .title, .count.now")) == ["Bar 1", "Bar 2", "2"]
  wait(2500ms)
  expect tab.texts(css(".bar .title, .count.now, .again")) == ["Bar 3", "3", "Then round again"]
  expect places(tab, ".heads") == "2000"
  if each(true, false) { tab.click("Stop") } else { wait(1s) }
  expect tab.texts(css(".bar .title")) == ["Bar 1", "Bar 2"]
}

test "the panel fits any window, even with a long name" {
  set_time_limit(120s)
  tab = open_tab("/")
  open_song(tab, little_band(), name: "{"W".repeat(80)}.mid")
  tab.type("Exaggerate", "250")
  for width in [340, 390, 700, 900, 1280] {
    tab.resize(width, 800)
    panel = tab.bounding_box(css("[aria-labelledby=song-title]"))
    parts = tab.bounding_boxes(css("[aria-labelledby=song-title] :is(h2, button, .lane, .lean)"))
    expect parts.size > 20 and parts.all(part => is_inside(part, panel))
    expect not tab.overflows_horizontally(css("html"))
  }
}

test "the switch fits any window, on one line" {
  set_time_limit(120s)
  tab = open_tab("/")
  open_song(tab, triplet_and_pair())
  for width in [340, 390, 700, 1280] {
    tab.resize(width, 800)
    label = tab.bounding_box(css(".even"))
    expect is_inside(label, tab.bounding_box(css("[aria-labelledby=song-title]")))
    expect label.height < 2 * tab.bounding_box(css(".even input")).height
    expect not tab.overflows_horizontally(css("html"))
  }
}
