import test_tabs { BrowserTab, css, open_tab, role, wait }
import ../helpers {
  FakeSpeaker, habit, ms_to_first_bar, start_the_click, steady_times, swung_times, tap_a_take,
  tap_at, times_of,
}

with test_tabs, Speaker = FakeSpeaker {}

fn findings(tab: BrowserTab) -> List<Text> { tab.texts(css("dialog dd")) }

test "a swung take is read as a delay and a habit, without its stumble or its extra tap" {
  tab = open_tab("/")
  var times = swung_times()
  times[12] += 110
  times.insert(3, 670)
  tap_a_take(tab, times)
  expect tab.texts(css("dialog h2")) == ["An easy swing"]
  expect findings(tab) == ["31 of 33", "30 ms late"]
  expect habit(tab) == "0 +75 0 +75 0 +75 0 +75"
  expect tab.texts(css("dialog .rejected li"))
    == ["Bar 1, beat 2: a second tap", "Bar 2, beat 3: a stumble"]
}

test "at every speed, the click keeps that speed and a take is read by it" {
  (speed, button, length) =
    each((Pace.slow, "Slow 60", 500), (:easy, "Easy 80", 375), (:quick, "Quick 120", 250))
  expect "{speed.label} {speed.beats_a_minute}" == button
  tab = open_tab("/")
  tab.set_frame_rate(4)
  start_the_click(tab, pace: speed)

  // Each "&" is a fifth of a step late.
  swing = length / 5
  tap_at(steady_times(25, swing, step_ms: length), () => tab.press("space"), pace: speed)
  wait(2s)
  expect times_of(:click(true)) == List.filled_by(5, bar => bar * 8 * length)
  expect findings(tab) == ["32 of 32", "25 ms late"]
  expect habit(tab) == List.filled(4, "0 +{swing}").join(" ")

  // The chart is 9.1 steps wide, and the bar begins 0.9 steps in, so that "&" is at 2.1 / 9.1.
  expect tab.count(css("dialog .habit .dot[style*='left: 23.08%']")) == 1
}

test "every tap from the count-in on is shown, even two at once, and is kept with the shoes" {
  tab = open_tab("/")
  tap_a_take(tab, [-2600, -2370, -1170, 30] + swung_times() + [9630])
  rejected: List<Text> = [
    "Count-in, the & of 4: too soon",
    "Count-in, beat 1: too soon",
    "Count-in, beat 3: too soon",
    "Bar 1, beat 1: a second tap",
    "After, beat 1: past the end",
  ]

  expect findings(tab)[0] == "32 of 37" and tab.texts(css("dialog .rejected li")) == rejected
  tab.click("Dance on these shoes")
  tab.reload()
  expect tab.texts(css(".rejected li")) == rejected
}

test "the pad can be tapped with a pointer, and the speaker's lag isn't blamed on the person"
    with Speaker = FakeSpeaker { lag: 200.0 } {
  tab = open_tab("/")
  start_the_click(tab)
  tap_at(swung_times().map(time => time + 200), () => tab.click("Tap here"))
  wait(2s)
  expect findings(tab) == ["32 of 32", "30 ms late"]
  expect Speaker.echo_tap.calls.size == 0
}

test "the click counts in for a bar and plays for four, and the pad counts along" {
  tab = open_tab("/")
  start_the_click(tab)
  expect tab.is_visible("Get ready…")
  wait(Duration.from_ms(ms_to_first_bar(:brisk) - 100))
  expect tab.is_visible("Counting in…") and tab.texts(css(".pad .now")) == ["4"]
  wait(3200ms)
  expect tab.is_visible("Bar 2 of 4") and tab.texts(css(".pad .now")) == ["2"]
  wait(10s)
  expect times_of(:click(true)) == [0, 2400, 4800, 7200, 9600]
  expect times_of(:click(false)).size == 15
  expect tab.has_text(css("dialog"), "No taps came through")
}

test "the pad marks each tap along its tape" {
  tab = open_tab("/")
  start_the_click(tab)

  // The tape is five bars long with the count-in, so the middle of bar 2 is halfway along.
  tap_at([3600], () => tab.press("space"))
  expect (tab.attribute(css(".tapped"), "style") else "").contains("left: 50%")
}

test "a held key is one tap, and the browser's shortcuts are none" {
  tab = open_tab("/")
  start_the_click(tab)
  wait(3s)
  tab.key_down("j")
  tab.key_repeat("j")
  tab.key_up("j")
  tab.press("ctrl+b")
  expect tab.count(css(".tapped")) == 1
  wait(11s)
  expect tab.is_visible("Not enough to go on") and findings(tab) == ["0 of 1"]
}

test "taps past the end are set aside, and don't press anything" {
  tab = open_tab("/")
  tap_a_take(tab, swung_times() + [9630, 10_005, 10_230, 10_605, 10_830])
  tab.press("space")
  tab.press("enter")
  expect findings(tab) == ["32 of 37", "30 ms late"]
}

test "someone who taps on for nearly two bars is shown each of those taps" {
  tab = open_tab("/")
  tap_a_take(tab, List.filled_by(47, step => step * 300 + 30 + step % 2 * 75))
  expect findings(tab) == ["32 of 47", "30 ms late"]
  rejected = tab.texts(css("dialog .rejected li"))
  expect rejected.size == 15 and rejected.all(it => it.ends_with(": past the end"))
  expect [4, 5].map(bar => tab.count(css("dialog [data-bar='{bar}'] .cross"))) == [8, 7]
}

test "at every speed, taps are shown from a step before the count-in to two bars after the end" {
  speed = Pace.all[each(0..4)]
  (first, last) = (-9 * speed.step_ms, 48 * speed.step_ms)
  beats = List.filled_by(24, beat => 2 * beat * speed.step_ms)
  tab = open_tab("/")
  tap_a_take(tab, [first - 5, first + 5] + beats + [last - 5, last + 5], pace: speed)
  expect findings(tab) == ["16 of 26", "None"]
  expect tab.count(css("dialog .rejected li")) == 10
    and tab.count(css("dialog .track .cross")) == 10
}

// The review's buttons, Discard among them, are drawn where the pad was.
test "two slow beats too many still land on the pad" {
  tab = open_tab("/")
  tab.set_frame_rate(4)
  start_the_click(tab, pace: :slow)
  tap_at(List.filled_by(18, beat => beat * 1000), () => tab.click("Tap here"), pace: :slow)
  wait(2s)
  expect findings(tab) == ["16 of 18", "None"]
}

test "the pad stays for as long as someone goes on tapping, and then their take is shown" {
  set_time_limit(120s)
  speed = Pace.all[each(0..4)]
  (bars, taps_a_bar) = each((5, 4), (8, 4), (8, 8))
  tab = open_tab("/")
  tab.set_frame_rate(4)
  start_the_click(tab, pace: speed)
  bar = 8 * speed.step_ms
  times = List.filled_by(bars * taps_a_bar, i => i * bar / taps_a_bar)
  tap_at(times, () => tab.click("Tap here"), pace: speed)
  expect tab.is_visible("That’s it. You can stop.")
  wait(1500ms)
  expect tab.is_visible("Dance on these shoes")
}

test "someone who taps only on the clicks is told where the lilt is" {
  tab = open_tab("/")
  tap_a_take(tab, List.filled_by(16, beat => beat * 600 - 20))
  expect findings(tab) == ["16 of 16", "20 ms early"]
  expect tab.has_text(css("dialog"), "You tapped only on the clicks")
}

test "a take with more rejected taps than matched ones comes with a warning" {
  tab = open_tab("/")
  tap_a_take(tab, swung_times().flat_map(time => [time - 10, time, time + 10]))
  expect findings(tab) == ["32 of 96", "30 ms late"]
  expect tab.has_text(css("dialog"), "this habit may be only chance")
}

test "a take is dropped if the page is left, and the next begins empty" {
  tab = open_tab("/")
  start_the_click(tab)
  tap_at([0, 300], () => tab.press("space"))
  tab.hide()
  tab.show()
  expect tab.has_text(role(:alert), "That take was dropped")
  tab.click("Start the click")
  tap_at(swung_times(), () => tab.press("f"))
  wait(2s)
  expect findings(tab) == ["32 of 32", "30 ms late"]
}

test "a take that's finished isn't dropped if the page is left" {
  tab = open_tab("/")
  start_the_click(tab)
  tap_at(swung_times(), () => tab.press("space"))
  wait(500ms)
  expect tab.is_visible("That’s it. You can stop.")
  tab.hide()
  tab.show()
  expect findings(tab) == ["32 of 32", "30 ms late"]
}

test "leaving the page drops a take only while there are still steps to tap" {
  // The fourth bar ends at 9600 ms.
  left_at = each(-1000, 5000, 9300, 9590, 9610, 10_300, 12_000)
  tab = open_tab("/")
  tab.set_frame_rate(4)
  start_the_click(tab)
  tap_at([-2400] + swung_times().filter(time => time < left_at) + [left_at], () => tab.press("j"))
  tab.hide()
  wait(5s)
  tab.show()
  expect tab.has_text(css("dialog"), "That take was dropped") == (left_at < 9600)
  expect tab.is_visible("Dance on these shoes") == (left_at > 9600)
}

test "the band stops for a take, and Escape stops the click" {
  tab = open_tab("/")
  tab.click("Play")
  wait(1s)
  start_the_click(tab)
  wait(2s)
  tab.press("escape")
  played = Speaker.play.calls.size
  wait(15s)
  expect Speaker.play.calls.size == played
  expect tab.count(css("dialog")) == 0 and tab.is_visible("Play")
}

test "Start over can be pressed by keyboard, though other keys are taps" {
  tab = open_tab("/")
  start_the_click(tab)
  wait(3s)
  tab.press_in("Start over", "enter")
  expect tab.is_focused("Start the click")
}

test "drumming on the keys ends the take once it's full" {
  set_time_limit(120s)
  tab = open_tab("/")
  tab.set_frame_rate(4)
  start_the_click(tab)
  tap_at(List.filled_by(most_taps + 5, i => i * 10), () => tab.press("space"))
  expect tab.is_visible("That’s it. You can stop.")
  wait(1500ms)
  expect findings(tab)[0].ends_with(" of {most_taps}")
}
