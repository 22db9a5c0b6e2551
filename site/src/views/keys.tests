import test_tabs { css, open_tab }
import ../helpers { FakeSpeaker, is_on, swung_times, tap_a_take }
import ../sound/speaker { Speaker }

with test_tabs, Speaker = FakeSpeaker {}

test "each shortcut does what the sheet says" {
  tab = open_tab("/")
  tab.key_down("p")
  tab.key_repeat("p")
  tab.key_up("p")
  expect tab.is_visible("Stop")
  tab.press("s")
  expect is_on(tab, "On her own")
  tab.click("March")
  tab.press("ctrl+z")
  expect is_on(tab, "Soft shoe")
  tab.press("ctrl+shift+z")
  expect is_on(tab, "March")
  tab.press("?")
  expect tab.has_text(css("dialog"), "Step on or off the shoes")
  tab.press("escape")
  tab.press("t")
  expect tab.is_visible("Start the click")
}

test "letters that are tapped or typed in the dialog aren't shortcuts" {
  tab = open_tab("/")
  tap_a_take(tab, swung_times())
  for key in ["t", "p", "s"] { tab.press(key) }
  tab.type("Who tapped?", "pst")
  expect tab.is_visible("Dance on these shoes")
  tab.click("Discard")
  expect tab.is_visible("Play") and is_on(tab, "On the shoes")
}
