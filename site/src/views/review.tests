import test_tabs { BrowserTab, css, open_tab, wait }
import ../helpers {
  FakeSpeaker, habit, is_inside, is_on, leans_shown, steady_times, swung_times, tap_a_take, tap_at,
}
import ../rules/takes { Pace }
import ../sound/speaker { Speaker }
import ./wording { early_or_late }

with test_tabs, Speaker = FakeSpeaker {}

// The heading, the taps that were matched and the steady delay.
fn summary(tab: BrowserTab) -> List<Text> { tab.texts(css("dialog h2, dialog dd")) }

fn warnings(tab: BrowserTab) -> List<Text> { tab.texts(css("dialog .step-out p")) }

const warning = "Your taps may be a step out. More of them fit another way."

test "a swing that's tapped 150 ms late comes with a warning, and can be set right" {
  tab = open_tab("/")
  tap_a_take(tab, steady_times(150, 100))
  expect summary(tab) == ["Snatches each &", "31 of 32", "50 ms early"]
  expect warnings(tab) == [warning]
  tab.click("Try “An easy swing”")
  expect summary(tab) == ["An easy swing", "32 of 32", "150 ms late"] and warnings(tab) == []
  expect habit(tab) == "0 +100 0 +100 0 +100 0 +100"
  tab.type(css("dialog input[type=range]"), "40")
  expect summary(tab) == ["An easy swing", "32 of 32", "190 ms late"]
  expect habit(tab) == "0 +100 0 +100 0 +100 0 +100"
}

test "whoever taps every step, up to a step early or late, is shown their own lilt or is offered it" {
  set_time_limit(120s)
  pace = Pace.all[each(0..4)]
  (fifths, name) = each((-1, "Snatches each &"), (2, "An easy swing"))
  delay = each(-5, -3, 1, 4) * pace.step_ms / 5
  swing = fifths * pace.step_ms / 5
  tab = open_tab("/")
  tap_a_take(tab, steady_times(delay, swing, step_ms: pace.step_ms), pace: pace)
  if not warnings(tab).is_empty() { tab.click("Try “{name}”") }
  expect summary(tab) == [name, "32 of 32", early_or_late(delay)]
}

test "snatched &s that are tapped early are offered the step after" {
  tab = open_tab("/")
  tap_a_take(tab, steady_times(-70, -60, step_ms: 250), pace: :quick)
  expect summary(tab) == ["An easy swing", "31 of 32", "120 ms late"]
  tab.click("Try “Snatches each &”")
  expect summary(tab) == ["Snatches each &", "32 of 32", "70 ms early"]
  expect habit(tab) == "0 −60 0 −60 0 −60 0 −60"
  expect is_on(tab, "Step after") and tab.is_focused(css("dialog h2"))

  // The warning belongs to the first reading alone.
  tab.click("Step before")
  expect summary(tab) == ["Snatches each &", "30 of 32", "430 ms late"] and warnings(tab) == []
  tab.click("First guess")
  expect summary(tab) == ["An easy swing", "31 of 32", "120 ms late"]
  expect warnings(tab) == [warning]
}

test "a take with no warning can be read a step over too, and no further, and then as at first" {
  set_time_limit(120s)
  tab = open_tab("/")
  tap_a_take(tab, swung_times())
  expect summary(tab) == ["An easy swing", "32 of 32", "30 ms late"] and warnings(tab) == []
  tab.click("Step before")
  tab.click("Step before")
  expect summary(tab) == ["Snatches each &", "31 of 32", "405 ms late"]
  expect tab.texts(css("dialog .rejected li")) == ["Count-in, the & of 4: too soon"]
  track = tab.bounding_box(css("dialog [data-bar='0']"))
  marks = tab.bounding_boxes(css("dialog [data-bar] :is(.dot, .cross)"))
  expect marks.size == 32
  expect marks.all(it => track.x <= it.x and it.x + it.width <= track.x + track.width)
  tab.click("First guess")
  expect summary(tab) == ["An easy swing", "32 of 32", "30 ms late"]
  expect habit(tab) == "0 +75 0 +75 0 +75 0 +75" and tab.count(css("dialog .rejected")) == 0
}

test "one tap too many brings no warning" {
  tab = open_tab("/")
  tap_a_take(tab, swung_times() + [9630])
  expect summary(tab) == ["An easy swing", "32 of 33", "30 ms late"] and warnings(tab) == []
}

test "someone who misses the first step and adds one is warned, and keeps their swing" {
  tab = open_tab("/")
  tap_a_take(tab, swung_times()[1..] + [9630])
  expect summary(tab) == ["An easy swing", "31 of 32", "30 ms late"]
  expect warnings(tab) == [warning] and tab.is_visible("Try “Snatches each &”")
  tab.click("Dance on these shoes")
  expect leans_shown(tab) == "0 +63 0 +63 0 +63 0 +63"
}

test "each new take starts on its first reading" {
  tab = open_tab("/")
  tap_a_take(tab, swung_times())
  tab.click("Step after")
  ending = each("Tap again", "Discard", "Dance on these shoes")
  tab.click(ending)
  if ending != "Tap again" { tab.click("Tap your own") }
  tab.click("Start the click")
  tap_at(swung_times(), () => tab.press("space"))
  wait(2s)
  expect summary(tab) == ["An easy swing", "32 of 32", "30 ms late"] and is_on(tab, "First guess")
}

// Beats 1 and 3 of each bar, which are just enough. Step 0 is too soon if it goes to the step
// before.
test "a reading with too few matched taps can't be kept, and trying it doesn't lose the name" {
  tab = open_tab("/")
  tap_a_take(tab, List.filled_by(8, i => i * 1200))
  tab.type("Who tapped?", "Nana")
  tab.click("Step before")
  expect summary(tab) == ["Not enough to go on", "7 of 8"]
  expect not tab.is_visible("Dance on these shoes")
  tab.click("First guess")
  expect tab.value("Who tapped?") == "Nana" and tab.is_visible("Dance on these shoes")
}

test "a take with too few matched taps is offered a reading that has more" {
  (taps, offer, heading) = each(
    (8, "Try “Steady as a clock”", "Steady as a clock"),
    (7, "Try “Step before”", "Not enough to go on"),
  )
  tab = open_tab("/")
  tap_a_take(tab, List.filled_by(taps, i => (9 - taps + i) * 1200))
  expect summary(tab) == ["Not enough to go on", "{taps - 1} of {taps}"]
  tab.click(offer)
  expect summary(tab)[..2] == [heading, "{taps} of {taps}"]
}

test "a take with no taps has no other readings" {
  tab = open_tab("/")
  tap_a_take(tab, [])
  wait(2s)
  expect tab.texts(css("dialog button")) == ["Close", "Tap again"]
}

// Whether each of these is wholly inside the part that holds it, and that's inside the window.
fn are_in_view(tab: BrowserTab, part: Str, selector: Str, window_height: F64) -> Bool {
  holder = tab.bounding_box(css(part))
  0.0 <= holder.y <= window_height - holder.height
    and tab.bounding_boxes(css("{part} {selector}")).all(it => is_inside(it, holder))
}

// Those in the part that scrolls can be cut off by that, as well as by the dialog.
fn are_buttons_in_view(tab: BrowserTab) -> Bool {
  ["dialog", ".account"].all(part => are_in_view(tab, part, "button", 700.0))
}

test "on a phone, the buttons are in view under a review with a warning" {
  set_time_limit(120s)
  tab = open_tab("/")
  tab.resize(390, 700)
  tap_a_take(tab, steady_times(150, 100))
  expect are_buttons_in_view(tab)

  // The rest is reached by scrolling, and the buttons that end the review stay where they are.
  tab.scroll_by(css(".account"), 0.0, 1000.0)
  expect are_in_view(tab, ".account", ".findings", 700.0)
  expect are_in_view(tab, "dialog", "footer button", 700.0)
}

test "however much the review has to say, its buttons are in view" {
  set_time_limit(120s)

  // Both have a row for every bar that can be tapped in, a long list of rejected taps and a
  // warning. The first can be kept, and the second has too few matched taps.
  outside = [
    -2670, -2400, -2100, -1800, -1500, 9600, 10_200, 10_500, 11_400, 12_000, 13_200, 14_370,
  ]
  inside = List.filled_by(7, i => (i + 1) * 1200) + each([600, 3000], [])
  tab = open_tab("/")
  tap_a_take(tab, (outside + inside).sorted())
  expect warnings(tab) == [warning]
  for shift in [Shift.unshifted, :step_before, :step_after] {
    if shift != :unshifted { tab.click(shift.label) }
    for width in [390, 340, 1280] {
      tab.resize(width, 700)
      expect are_buttons_in_view(tab)
    }

    // On its side, a phone has room only for the buttons that end the review.
    tab.resize(700, 340)
    expect are_in_view(tab, "dialog", "footer button", 340.0)
  }
}

test "pressing the offer twice doesn't land on another button" {
  set_time_limit(120s)
  tab = open_tab("/")
  tap_a_take(tab, steady_times(150, 100))
  for (width, height) in [(390, 700), (1280, 800)] {
    tab.resize(width, height)
    offer = tab.bounding_box("Try “An easy swing”")
    tab.click("Try “An easy swing”")
    expect not tab.bounding_boxes(css("dialog button")).any(it => it.overlaps(offer))
    tab.click("First guess")
  }
}
