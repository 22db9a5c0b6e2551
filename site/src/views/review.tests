import test_tabs { BrowserTab, css, open_tab }
import ../helpers { FakeSpeaker, tap_a_take }
import ../rules/takes { Pace }
import ../sound/speaker { Speaker }
import ./wording { early_or_late }

with test_tabs, Speaker = FakeSpeaker {}

// The heading, the taps that were matched and the steady delay.
fn summary(tab: BrowserTab) -> List<Text> { tab.texts(css("dialog h2, dialog dd")) }

fn habit(tab: BrowserTab) -> Text { tab.texts(css("dialog .figure")).join(" ") }

fn warnings(tab: BrowserTab) -> List<Text> { tab.texts(css("dialog .step-out p")) }

const step_out = "Your taps may be a step out. More of them fit another way."

// All 32 steps are `delay` milliseconds late, and each "&" is `swing` later still.
fn steady_times(delay: Int, swing: Int, step_ms: Int = 300) -> List<Int> {
  List.filled_by(32, step => step * step_ms + delay + step % 2 * swing)
}

test "a swing that's tapped 150 ms late comes with a warning, and can be set right" {
  tab = open_tab("/")
  tap_a_take(tab, steady_times(150, 100))
  expect summary(tab) == ["Snatches each &", "31 of 32", "50 ms early"]
  expect warnings(tab) == [step_out]
  tab.click("Try “An easy swing”")
  expect summary(tab) == ["An easy swing", "32 of 32", "150 ms late"] and warnings(tab) == []
  expect habit(tab) == "0 +100 0 +100 0 +100 0 +100"
  tab.type(css("dialog input[type=range]"), "40")
  expect summary(tab) == ["An easy swing", "32 of 32", "190 ms late"]
  expect habit(tab) == "0 +100 0 +100 0 +100 0 +100"
}

test "whoever taps every step, up to a step early or late, is shown their own lilt or is offered it" {
  set_time_limit(120s)
  pace = Pace.all[each(0..4)]
  (fifths, name) = each((-1, "Snatches each &"), (2, "An easy swing"))
  delay = each(-5, -3, 1, 4) * pace.step_ms / 5
  swing = fifths * pace.step_ms / 5
  tab = open_tab("/")
  tap_a_take(tab, steady_times(delay, swing, step_ms: pace.step_ms), pace: pace)
  if not warnings(tab).is_empty() { tab.click("Try “{name}”") }
  expect summary(tab) == [name, "32 of 32", early_or_late(delay)]
}
