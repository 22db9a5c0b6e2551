import test_tabs { BrowserTab, css, open_tab, role }
import ../helpers { FakeSpeaker, habit, leans_shown, open_wearing, swung_times, tap_a_take }
import ../rules/takes { Pace, Shift, Tap }
import ../sound/speaker { Speaker }

with test_tabs, Speaker = FakeSpeaker {}

fn style_of(tab: BrowserTab, selector: Str) -> Text {
  tab.attribute(css(selector), "style") else ""
}

test "Grandfather's taps are all shown, and the rejected ones are explained" {
  tab = open_tab("/")
  expect tab.texts(css(".findings dd")) == ["31 of 34", "40 ms late"]
  expect tab.count(css(".track[data-bar] .dot")) == 31 and tab.count(css(".track .cross")) == 3
  expect tab.texts(css(".rejected li"))
    == ["Count-in, beat 4: too soon", "Bar 2, beat 4: a second tap", "Bar 3, beat 3: a stumble"]
  expect habit(tab, within: "main") == "0 +96 0 +108 −1 +96 0 +111"

  // His stumble was at 6162 ms, which is 4.54 steps into bar 3, and (0.9 + 4.54) / 9.1 is 59.78%.
  expect style_of(tab, "[data-bar='2'] .cross").contains("left: 59.78%")
}

test "a tap is listed and crossed out whichever reason it's rejected for" {
  tab = open_tab("/")
  var beats = List.filled_by(16, beat => beat * 600)
  beats[10] += 90
  tap_a_take(tab, (beats + [-300, 640, 3300, 9600]).sorted())
  expect tab.texts(css("dialog .rejected li")) == [
    "Count-in, the & of 4: too soon",
    "Bar 1, beat 2: a second tap",
    "Bar 2, the & of 2: a one-off, not a habit",
    "Bar 3, beat 3: a stumble",
    "After, beat 1: past the end",
  ]

  crosses = [-1, 0, 1, 2, 3, 4].map(bar => tab.count(css("dialog [data-bar='{bar}'] .cross")))
  expect crosses == [1, 1, 1, 1, 0, 1]
  expect tab.count(css("dialog [data-bar] .dot")) == 15
  expect not tab.has_text(css("dialog"), "Not a single tap was rejected.")
}

test "a clean take says that nothing was rejected" {
  tab = open_tab("/")
  tap_a_take(tab, swung_times())
  expect tab.has_text(css("dialog"), "Not a single tap was rejected.")
  expect tab.count(css("dialog .rejected")) == 0
}

test "however someone taps, each tap is drawn once, and each that isn't matched is listed" (
  pace: Pace,
  shift: Shift,
  nudges: [i8; 60],
) {
  set_time_limit(120s)
  taps = List.filled_by(60, i => Tap((i * 3 / 4 - 6) * pace.step_ms + nudges[i]))
  tab = open_wearing(Take { pace, taps, shift })
  matched = tab.count(css("[data-bar] .dot"))
  expect tab.texts(css(".findings dd"))[0] == "{matched} of 60"
  expect tab.count(css("[data-bar] .cross")) == 60 - matched
  expect tab.texts(css(".rejected li")).size == 60 - matched
}

// How many elements of the chart start at this percentage of its width.
fn count_at(tab: BrowserTab, selector: Str, left: Str) -> Int {
  tab.count(css("{selector}[style*='left: {left}%']"))
}

// The chart is 9.1 steps wide, and the bar begins 0.9 steps in. So the first "&" is at 20.88%.
test "a tap is drawn as the steady delay and then its lean, and the habit as the lean alone" {
  tab = open_tab("/")

  // 40 ms is 1.46% of the chart, and his first "&" came 141 ms after its step.
  expect count_at(tab, "[data-bar='0'] .delay[style*='width: 1.46%']", "20.88") == 1
  expect count_at(tab, "[data-bar='0'] .leaning[style*='width: 3.7%']", "22.34") == 1
  expect count_at(tab, "[data-bar='0'] .dot", "26.04") == 1
  expect count_at(tab, ".habit .dot", "24.4") == 1
}

test "a take that's very late already is offered only the delay that it has room for" {
  tab = open_tab("/")
  tap_a_take(tab, List.filled_by(32, step => step * 300 + 150))

  // At this pace, the latest pulse is 187 ms behind the click.
  expect tab.attribute(css("dialog input[type=range]"), "max") == "37"
  tab.type(css("dialog input[type=range]"), "37")
  expect tab.texts(css("dialog dd")) == ["32 of 32", "187 ms late"]
}

test "a take that's very early is offered only the delay that it has room for" {
  tab = open_wearing(Take { pace: :brisk, taps: List.filled_by(32, step => Tap(step * 300 - 100)) })

  // At this pace, the earliest pulse is 112 ms ahead of the click.
  expect tab.attribute("Delay every tap", "min") == "-12"
  tab.type("Delay every tap", "-12")
  expect tab.texts(css(".findings dd")) == ["32 of 32", "112 ms early"]
}

test "a rejected tap can be seen inside the chart, however far out it is, in every reading" {
  set_time_limit(120s)

  // The pulse is near one of its limits, and the stumble is nearly half a step beyond it.
  // It's on the step that this reading makes the first or the last of bar 2.
  (delay, unshifted) = each((-100, 2400 - 235), (175, 4500 + 310))
  shift = Shift.all[each(0..3)]
  stumble = unshifted - shift.steps * 300
  taps = (List.filled_by(32, step => step * 300 + delay) + [stumble]).map(time => Tap(time))
  tab = open_wearing(Take { pace: :brisk, taps, shift })
  cross = tab.bounding_box(css("[data-bar='1'] .cross"))
  track = tab.bounding_box(css("[data-bar='1']"))
  expect cross.width > 8.0 and track.x <= cross.x + cross.width / 2.0 <= track.x + track.width
}

test "a delay on every tap moves the taps and the steady delay, and nothing else" {
  tab = open_tab("/")
  tab.type("Delay every tap", "60")
  expect tab.texts(css(".findings dd")) == ["31 of 34", "100 ms late"]
  expect style_of(tab, "[data-bar='2'] .cross").contains("left: 61.98%")
  expect habit(tab, within: "main") == "0 +96 0 +108 −1 +96 0 +111"
  tab.type("Delay every tap", "-50")
  expect tab.texts(css(".findings dd")) == ["31 of 34", "10 ms early"]
  expect habit(tab, within: "main") == "0 +96 0 +108 −1 +96 0 +111"
  expect leans_shown(tab) == "0 +80 0 +90 −1 +80 0 +93"
}

test "the report follows the shoes, and forgets the delay that was tried" {
  tab = open_tab("/")
  tab.type("Delay every tap", "60")
  tab.click(role(:button, "Aunt Rosa"))
  expect tab.is_visible("How Aunt Rosa tapped")
  expect tab.texts(css(".findings dd")) == ["31 of 33", "15 ms early"]
  expect tab.texts(css(".chart .name")) == ["Bar 1", "Bar 2", "Bar 3", "Bar 4", "After", "Habit"]
}

// How many pixels there are between the longest of the rows' names and the band of the habit.
fn room_after_names(tab: BrowserTab) -> F64 {
  ends = tab.bounding_boxes(css(".chart .name")).map(it => it.x + it.width)
  tab.bounding_box(css(".track.habit")).x - (ends.max() else panic("the rows have names"))
}

test "the word Habit doesn't touch its band when there's no row for the count-in" {
  set_time_limit(120s)
  tab = open_tab("/")
  tab.click(role(:button, "Uncle Theo"))
  expect not tab.is_visible("Count-in") and room_after_names(tab) >= 6.0
}

test "whichever rows the chart has, their names stand clear of it, on a phone and a laptop" {
  set_time_limit(120s)
  tab = open_tab("/")
  for name in ["Grandfather", "Aunt Rosa", "Uncle Theo"] {
    tab.click(role(:button, name))
    for width in [340, 1280] {
      tab.resize(width, 800)
      expect room_after_names(tab) >= 6.0
    }
  }
}
