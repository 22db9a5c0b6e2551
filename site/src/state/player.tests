import test_tabs { css, open_tab, wait }
import ../helpers { FakeSpeaker, leans_shown, open_on_swing, open_song, times_of }
import ../song/samples {
  close_neighbors, five_notes, slow_pause, slowing_triplet, triplet_and_pair,
}

with test_tabs, Speaker = FakeSpeaker {}

// The boogie has a cymbal on every step.
test "on Grandfather's shoes the steps are long and short, and a bar is still two seconds" {
  tab = open_tab("/")
  tab.click("Boogie")
  tab.click("Play")
  wait(2100ms)
  expect times_of(:cymbal) == [0, 330, 500, 840, 999, 1330, 1500, 1843, 2000]
}

test "an exaggerated blend keeps its lilt and its bar lines for twenty bars" {
  set_time_limit(120s)
  tab = open_tab("/")
  tab.set_frame_rate(4)
  tab.click("Boogie")
  tab.type("Blend with", "Aunt Rosa")
  tab.type("Blend", "20")
  tab.type("Exaggerate", "200")
  tab.type("Tempo", "175")
  tab.click("Play")
  wait(28s)

  // A step is 1200 / 7 ms, and these leans are in thousandths of one.
  leans = [0, 456, 4, 480, -6, 456, 0, 488]
  wanted = List.filled_by(160, step => F64(step * 1000 + leans[step % 8]) * 1.2 / 7.0)
  expect times_of(:cymbal)[..160] == wanted.map(time => time.round().to_int_clamped())
}

test "on her own she's stiff, at whatever tempo is chosen" {
  tab = open_tab("/")
  tab.click("Boogie")
  tab.click("On her own")
  tab.type("Tempo", "150")
  tab.click("Play")
  wait(1700ms)
  expect times_of(:cymbal) == [0, 200, 400, 600, 800, 1000, 1200, 1400, 1600]
  expect tab.texts(css(".lean")).all(figure => figure == "0")
}

test "a note that's added while it plays is heard with the lilt" {
  tab = open_tab("/")
  tab.click("Clear")
  tab.click("Stomp, bar 1, beat 1")
  tab.click("Play")
  wait(500ms)
  tab.click("Stomp, bar 2, the & of 2")
  wait(3600ms)
  expect times_of(:stomp) == [0, 2840, 4000]
}

test "stepping on and off the shoes as it plays doesn't move the bar lines" {
  tab = open_tab("/")
  tab.click("Boogie")
  tab.click("Play")
  for _ in 0..7 {
    wait(310ms)
    tab.click("On her own")
    wait(280ms)
    tab.click("On the shoes")
  }

  times = times_of(:cymbal)
  expect times.is_sorted() and (times[8], times[16]) == (2000, 4000)
}

test "the grid lights the step that's being heard, however slow the speaker is"
    with Speaker = FakeSpeaker { lag: 300.0 } {
  tab = open_tab("/")
  tab.click("Play")
  wait(400ms)
  expect tab.count(css(".now")) == 0
  wait(600ms)
  expect tab.texts(css(".count.now")) == ["2"] and tab.count(css("#cell-bass-2.now")) == 1
}

test "after a stall, the missed steps are dropped and the band is still in time" {
  tab = open_tab("/")
  tab.click("Boogie")
  tab.click("On her own")
  tab.click("Play")
  wait(300ms)

  // This makes the player oversleep by a second, once it has handed over the step at 500 ms.
  Speaker.latency.answer_next(0.0)
  Speaker.latency.answer_next(-1000.0)
  wait(1800ms)
  expect times_of(:cymbal) == [0, 250, 500, 1750, 2000]
}

test "Stop silences the band, and Play starts again from the top" {
  tab = open_tab("/")
  tab.click("Play")
  wait(1s)
  tab.click("Stop")
  played = Speaker.play.calls.size
  wait(3s)
  expect Speaker.play.calls.size == played and Speaker.hush.calls.size == 1
  expect tab.count(css(".now")) == 0
  tab.click("Play")
  wait(200ms)
  expect tab.count(css("#cell-bass-0.now")) == 1
}

test "without sound the page says so, and the dance goes on" {
  Speaker.wake.answer_next(:unavailable)
  tab = open_tab("/")
  tab.click("Play")
  wait(200ms)
  expect tab.has_text(css(".toast"), "won’t play sound") and tab.count(css(".count.now")) == 1
}

// When each note of a song was to be heard, in milliseconds after the first.
fn song_times() -> Text {
  var times = List<F64>()
  for call in Speaker.perform.calls {
    for touch in call.args.touches {
      if touch is :press(_, _, _, at) { times.push(call.args.began_at + at) }
    }
  }

  times.map(time => (time - times[0]).to_fixed(2)).join(" ")
}

test "a song goes round and round on the shoes, at 120 whatever her tempo is" {
  tab = open_on_swing()
  tab.type("Tempo", "99")
  open_song(tab, five_notes())
  expect tab.is_disabled("Tempo") and tab.is_visible("120, the song’s own")
  tab.click("Play")
  wait(2200ms)
  tab.click("Stop")
  wait(1s)
  expect song_times() == "0.00 156.25 312.50 406.25 500.00 2000.00 2156.25"
  expect Speaker.play.calls.is_empty()
}

test "a song's tempos are heard, and the slider shows them" {
  tab = open_on_swing()
  open_song(tab, slowing_triplet())
  tab.click("Play")
  wait(3800ms)
  expect song_times() == "0.00 208.33 500.00 3750.00" and tab.is_visible("60, the song’s own")
}

test "notes that are a tick apart in two tracks are all heard, in the order of their ticks" {
  tab = open_on_swing()
  open_song(tab, close_neighbors())
  tab.click("Play")
  wait(1s)
  expect song_times() == "0.00 312.50 315.63"
}

test "a pause that's written as a slow tempo magnifies the lean, and keeps its length" {
  tab = open_on_swing()
  open_song(tab, slow_pause())
  expect leans_shown(tab) == "0 +63 0 +63 0 +63 0 +750"
  tab.click("Play")
  wait(5s)
  expect song_times() == "0.00 2500.00 4750.00"
}

test "a change of feel is heard while a song plays" {
  tab = open_on_swing()
  open_song(tab, five_notes())
  tab.click("Play")
  wait(200ms)
  tab.click("On her own")
  wait(2s)
  tab.type("Exaggerate", "200")
  wait(2400ms)
  expect song_times()
    == "0.00 156.25 312.50 406.25 500.00 2000.00 2125.00 2250.00 2375.00 2500.00 "
      + "4000.00 4187.50 4375.00 4437.50 4500.00"
}

test "a triplet is heard evenly from the start" {
  tab = open_on_swing()
  open_song(tab, triplet_and_pair())
  tab.click("Keep triplets even")
  tab.click("Play")
  wait(1500ms)
  expect song_times() == "0.00 166.67 333.33 500.00 812.50"
}

test "the switch can be flipped while a song plays, and the band's keys still work" {
  tab = open_on_swing()
  open_song(tab, triplet_and_pair())
  tab.click("Play")
  wait(1150ms)
  expect tab.texts(css(".count.now")) == ["3"]
  tab.click("Keep triplets even")
  wait(2s)
  tab.click("Keep triplets even")
  wait(2s)
  expect song_times()
    == "0.00 208.33 375.00 500.00 812.50 2000.00 2166.67 2333.33 2500.00 2812.50 "
      + "4000.00 4208.33 4375.00 4500.00 4812.50"
  tab.press("p")
  expect tab.is_visible("Play")
}

test "once a song is closed, her steps are timed as before" {
  tab = open_tab("/")
  tab.click("Boogie")
  open_song(tab, slowing_triplet())
  tab.click("Play")
  wait(1s)
  tab.click("Close the song")
  tab.click("Play")
  wait(2100ms)
  expect times_of(:cymbal) == [0, 330, 500, 840, 999, 1330, 1500, 1843, 2000]
}
