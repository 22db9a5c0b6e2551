import test_tabs { css, open_tab, wait }
import ./helpers { FakeSpeaker }

with test_tabs

test "the page and its dialog fit a small phone, even at the most lilt"
    with Speaker = FakeSpeaker {} {
  set_time_limit(120s)
  tab = open_tab("/")
  tab.resize(340, 700)
  tab.type("Exaggerate", "250")
  tab.type("Blend with", "Uncle Theo")
  expect not tab.overflows_horizontally(css("html"))
  tab.click("Listen")
  expect tab.is_visible("Stop") and tab.is_visible("Hush")
  tab.click("Tap your own")
  expect not tab.overflows_horizontally(css("dialog"))
  tab.click("Start the click")
  wait(200ms)
  expect not tab.overflows_horizontally(css("dialog"))
}

// This one has the browser's own speaker. A fake lives in the test, which the page can't reach
// while it's being reloaded.
test "nothing that someone does at random breaks the page" {
  set_time_limit(240s)
  open_tab("/").run_random_steps(60)
}
