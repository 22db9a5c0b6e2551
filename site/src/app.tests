import test_tabs { css, open_tab, wait }
import ./helpers { FakeSpeaker, habit, leans_shown, swung_times, tap_a_take }

with test_tabs

test "README.md's first dance goes as it says" with Speaker = FakeSpeaker {} {
  tab = open_tab("/")
  tab.click("Play")
  expect leans_shown(tab) == "0 +80 0 +90 −1 +80 0 +93"
  tab.click("On her own")
  expect leans_shown(tab) == "0 0 0 0 0 0 0 0"
  tap_a_take(tab, swung_times())
  expect tab.texts(css("dialog h2, dialog dd")) == ["An easy swing", "32 of 32", "30 ms late"]
  expect habit(tab) == "0 +75 0 +75 0 +75 0 +75"
  tab.type("Who tapped?", "Nana")
  tab.click("Dance on these shoes")
  expect leans_shown(tab) == "0 +63 0 +63 0 +63 0 +63"
}

test "the page and its dialog fit a small phone, even at the most lilt"
    with Speaker = FakeSpeaker {} {
  set_time_limit(120s)
  tab = open_tab("/")
  tab.resize(340, 700)
  tab.type("Exaggerate", "250")
  tab.type("Blend with", "Uncle Theo")
  expect not tab.overflows_horizontally(css("html"))
  tab.click("Listen")
  expect tab.is_visible("Stop") and tab.is_visible("Hush")
  tab.click("Tap your own")
  expect not tab.overflows_horizontally(css("dialog"))
  tab.click("Start the click")
  wait(200ms)
  expect not tab.overflows_horizontally(css("dialog"))
}

// This one has the browser's own speaker. A fake lives in the test, which the page can't reach
// while it's being reloaded.
test "nothing that someone does at random breaks the page" {
  set_time_limit(240s)
  open_tab("/").run_random_steps(60)
}
