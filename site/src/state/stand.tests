import test_tabs { BrowserTab, css, open_tab, role, wait }
import ../helpers {
  FakeSpeaker, is_on, leans_shown, open_on_snatch, open_on_swing, open_song, open_wearing, share,
  steady_times, tap_a_take,
}
import ../rules/takes { Take, Tap }
import ../song/samples {
  chunk, file_of_size, finely_timed, five_notes, meter_at, midi_file, notes_at, one_track,
  track_chunk, triplet_against, triplet_and_pair,
}
import ../sound/speaker { Speaker }

with test_tabs, Speaker = FakeSpeaker {}

// The open song's name and extent, which is empty if the grid is showing.
fn song_shown(tab: BrowserTab) -> Text {
  shown = tab.texts(css("#song-title, .extent")).join(": ")
  expect shown.is_empty() == tab.is_visible("Write her steps")
  shown
}

fn saved_starts(tab: BrowserTab) -> List<Int> {
  tab.click("Save with the lilt")
  file = tab.downloads().last() else panic("nothing was saved")
  expect file.name == "tune-lilt.mid"
  Song(file.name, file.body).notes.map(note => Int(note.start))
}

fn keep_skip(tab: BrowserTab) {
  tap_a_take(tab, steady_times(30, 150))
  tab.type("Who tapped?", "Skip")
  tab.click("Dance on these shoes")
}

test "a song takes the grid's place, and every save starts from the file as it was opened" {
  tab = open_on_swing()
  open_song(tab, five_notes())
  expect song_shown(tab) == "tune.mid: 1 bar, 5 notes" and tab.is_focused(css("#song-title"))
  expect saved_starts(tab) == [0, 300, 600, 780, 960]
  tab.click("Save with the lilt")
  expect tab.downloads()[1] == tab.downloads()[0]
  tab.click("On her own")
  expect saved_starts(tab) == [0, 240, 480, 720, 960]
  open_song(tab, finely_timed())
  tab.click("On the shoes")
  expect song_shown(tab) == "tune.mid: 1 bar, 5 notes"
  expect saved_starts(tab) == [3, 3000, 6000, 6002, 6002]
}

test "the song stays open while shoes are tapped, and is saved with the band's feel" {
  tab = open_on_swing()
  open_song(tab, five_notes())
  tab.type("Exaggerate", "150")
  expect saved_starts(tab) == [0, 330, 660, 810, 960]
  keep_skip(tab)
  expect saved_starts(tab) == [0, 360, 720, 840, 960]
  tab.type("Blend with", "Own")
  expect saved_starts(tab) == [0, 330, 660, 810, 960]
  tab.type("Blend with", "Nobody")
  tab.type("Exaggerate", "250")
  expect tab.has_text(css(".notice"), "Held at 170%")
    and saved_starts(tab) == [0, 444, 888, 924, 960]
}

test "on shoes that lean on beat 1, the bar lines stay put" {
  taps = List.filled_by(32, step => Tap(step * 300 + step / 2 % 2 * 60))
  tab = open_wearing(Take { pace: :brisk, taps })
  expect leans_shown(tab) == "−25 −25 +25 +25 −25 −25 +25 +25"
  open_song(tab, one_track(notes_at([0, 120, 240, 360, 450, 480]), end: 510))
  expect saved_starts(tab) == [0, 1056, 1920, 2976, 3648, 3840]
}

test "a file that won't do is refused with its own reason, and the song plays on" {
  set_time_limit(120s)
  note = notes_at([0])
  refused: List<(List<u8>, Str)> = [
    (one_track(note + [meter_at(0, 3, 2)]), "It’s in 3/4, and the shoes only fit 4/4 and 2/2."),
    (one_track(note + [meter_at(1920, 6, 3)], end: 2400), "It turns to 6/8 in bar 5, and"),
    (midi_file([track_chunk(note, 480)], format: 2), "It’s MIDI format 2, and"),
    (one_track(note, division: 0xe728), "It’s timed in frames, and"),
    (five_notes()[..40].list(), "It’s damaged: it has been cut off before its end."),
    (chunk("RIFF", "WAVEfmt "), "It isn’t a standard MIDI file."),
    (one_track([]), "It has no notes."),
    (one_track(note, end: 2001 * 480), "It has 2,001 bars, and the most is 2,000."),
    (file_of_size(1_000_001), "It’s over 1,000,000 bytes."),
  ]

  tab = open_on_swing()
  open_song(tab, five_notes())
  tab.click("Play")
  hushes = Speaker.hush.calls.size
  for (file, reason) in refused {
    open_song(tab, file, name: "x.mid")
    expect tab.has_text(css(".toasts"), "“x.mid” wasn’t opened. {reason}")
    expect song_shown(tab) == "tune.mid: 1 bar, 5 notes" and tab.is_visible("Stop")
    tab.click(css(".toast button"))
    wait(250ms)
  }

  expect Speaker.hush.calls.size == hushes
}

test "a file of just 1,000,000 bytes opens" {
  set_time_limit(120s)
  tab = open_tab("/")
  open_song(tab, file_of_size(1_000_000))
  expect song_shown(tab) == "tune.mid: 1 bar, 1 note"
}

test "opening or closing a song stops the band, and the same file can be opened again" {
  tab = open_tab("/")
  for _ in 0..2 {
    tab.click("Play")
    open_song(tab, five_notes())
    tab.click("Play")
    tab.click("Close the song")
    expect tab.is_visible("Play") and song_shown(tab) == "" and tab.is_focused(css("#steps-title"))
  }
}

test "her steps are untouched by a song, which is never stored or sent" {
  tab = open_on_swing()
  tab.click("Boogie")
  tab.type("Tempo", "99")
  open_song(tab, five_notes())
  keep_skip(tab)
  (link, stored) = (share(tab), tab.stored(:local, "dance"))
  if each(true, false) { tab.click("Close the song") } else { tab.reload() }
  expect (link, stored) == (share(tab), tab.stored(:local, "dance"))
  for it in [tab, open_tab(link, browser: "friend")] {
    expect song_shown(it) == "" and is_on(it, "Boogie") and is_on(it, role(:button, "Skip"))
    expect it.value("Tempo") == "99" and not it.is_disabled("Tempo")
  }
}

test "opening a link closes the song and stops the band, unless the link is damaged" {
  tab = open_tab("/")
  link = share(tab)
  open_song(tab, five_notes())
  tab.click("Play")
  tab.visit("/#dance=eyJkYW5j")
  expect song_shown(tab) == "tune.mid: 1 bar, 5 notes" and tab.is_visible("Stop")
  tab.visit(link)
  expect song_shown(tab) == "" and tab.is_visible("Play")
}

test "the keys for undo and redo don't reach her steps behind a song" {
  tab = open_tab("/")
  for label in ["Boogie", "March", "Undo"] { tab.click(label) }
  open_song(tab, five_notes())
  tab.press(each("ctrl+z", "ctrl+shift+z"))
  tab.click("Close the song")
  expect is_on(tab, "Boogie") and not tab.is_disabled("Undo") and not tab.is_disabled("Redo")
}

test "the WAV still holds her steps, and Share says so" {
  set_time_limit(120s)
  tab = open_tab("/")
  for is_open in [false, true] {
    if is_open { open_song(tab, five_notes()) }
    tab.click("Share")
    expect tab.has_text(css("dialog"), "hold her steps, and nothing of your song") == is_open
    tab.click("Save eight bars as a WAV")
    tab.click("Done")
  }

  expect tab.downloads()[1] == tab.downloads()[0]
}

const switch = "Keep triplets even"

test "the switch evens the triplets that are saved, on whichever shoes she has" {
  tab = open_on_swing()
  open_song(tab, triplet_and_pair())
  tab.click(role(:switch, switch))
  expect saved_starts(tab) == [0, 320, 640, 960, 1560]
  keep_skip(tab)
  expect saved_starts(tab) == [0, 320, 640, 960, 1680]
  tab.click("On her own")
  expect saved_starts(tab) == [0, 320, 640, 960, 1440]
}

test "on shoes that drag, a triplet is saved evenly through its beat" {
  taps = List.filled_by(32, step => Tap(step * 300 + step / 2 % 2 * 60))
  tab = open_wearing(Take { pace: :brisk, taps })
  open_song(tab, one_track(notes_at([0, 40, 80, 120, 160, 200], length: 40)))
  tab.click(switch)
  expect saved_starts(tab) == [0, 352, 704, 1056, 1344, 1632]
}

test "on shoes that snatch, a note beside a triplet is saved clear of it, and padding is kept" {
  tab = open_on_snatch()
  open_song(tab, triplet_against(notes_at([60, 180], length: 10)) + ['\n'])
  tab.click(switch)
  expect saved_starts(tab) == [0, 320, 360, 640, 1296]
  expect tab.downloads()[0].body.ends_with([0xff, 0x2f, 0, '\n'])
}

test "the switch is off whenever a song is opened, and leaves no trace once it's off" {
  tab = open_on_swing()
  open_song(tab, triplet_and_pair())
  expect not tab.is_checked(switch) and saved_starts(tab) == [0, 400, 720, 960, 1560]
  for _ in 0..2 { tab.click(switch) }
  tab.click("Save with the lilt")
  expect tab.downloads()[1] == tab.downloads()[0]
  tab.click(switch)
  open_song(tab, one_track([]), name: "x.mid")
  expect tab.is_checked(switch)
  if each(true, false) { tab.click("Close the song") }
  open_song(tab, triplet_and_pair())
  expect not tab.is_checked(switch) and saved_starts(tab) == [0, 400, 720, 960, 1560]
}

test "a song with no triplets has no switch" {
  songs: List<(List<Int>, List<Int>)> = [
    ([0, 80], [0, 720]),
    ([0, 41, 80], [0, 410, 720]),
    ([0, 80, 160], [0, 720, 1360]),
  ]
  tab = open_on_swing()
  open_song(tab, triplet_and_pair())
  tab.click(switch)
  for (written, saved) in songs {
    open_song(tab, one_track(notes_at(written)))
    expect not tab.is_visible(switch) and saved_starts(tab) == saved
  }
}

test "the switch is never stored or sent" {
  tab = open_on_swing()
  open_song(tab, triplet_and_pair())
  (link, stored) = (share(tab), tab.stored(:local, "dance"))
  tab.click(switch)
  expect (link, stored) == (share(tab), tab.stored(:local, "dance"))
}
