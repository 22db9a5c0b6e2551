import test_tabs { BrowserTab, css, open_blank_tab, open_tab, role, wait }
import ../helpers {
  FakeSpeaker, habit, is_on, keep_a_take_set_right, leans_shown, swung_times, tap_a_take, times_of,
}
import ../rules/takes { Shift }
import ../sound/speaker { Speaker }

with test_tabs, Speaker = FakeSpeaker {}

// The take's "&"s are a quarter of a step late, and at 120 beats a minute that's 62.5 ms.
const own_leans = "0 +63 0 +63 0 +63 0 +63"

fn keep_a_take(tab: BrowserTab, name: Str) {
  tap_a_take(tab, swung_times())
  tab.type("Who tapped?", name)
  tab.click("Dance on these shoes")
}

fn names(tab: BrowserTab) -> List<Text> { tab.texts(css(".pair strong")) }

test "a take that's kept is danced on at once, just as it was tapped" {
  tab = open_tab("/")
  tab.click("Boogie")
  tab.type("Blend with", "Aunt Rosa")
  tab.type("Exaggerate", "200")
  tab.type("Tempo", "150")
  tab.click("On her own")
  keep_a_take(tab, "  Nana ")
  wait(900ms)
  expect is_on(tab, role(:button, "Nana")) and tab.is_visible("How Nana tapped")
  expect times_of(:cymbal) == [0, 250, 400, 650, 800]
}

test "the reading that was chosen is heard in the band, and in a blend" {
  tab = open_tab("/")
  tab.click("Boogie")
  keep_a_take_set_right(tab)
  wait(1100ms)
  expect times_of(:cymbal) == [0, 333, 500, 833, 1000]

  // Nana's "&"s lean by 333 ticks, and Aunt Rosa's by −140, −240, −140 and −260.
  tab.click(role(:button, "Aunt Rosa"))
  tab.type("Blend with", "Nana")
  expect leans_shown(tab) == "0 +24 +2 +12 0 +24 0 +9"
}

// At 100 beats a minute, the grid's figures are in the same milliseconds as the review's.
test "in every reading, the shoes give the feel that was showing when they were kept" {
  tab = open_tab("/")
  tab.type("Tempo", "100")
  lates = [30, 120, 45, 90, 30, 105, 15, 150]
  tap_a_take(tab, List.filled_by(32, step => step * 300 + lates[step % 8]))
  tab.click(Shift.all[each(0..3)].label)
  (name, figures) = (tab.texts(css("dialog h2")), habit(tab))
  findings = tab.texts(css("dialog dd, dialog .rejected li"))
  tab.type(css("dialog input[type=range]"), "-40")
  tab.click("Dance on these shoes")
  tab.reload()
  expect leans_shown(tab) == figures and tab.texts(css(".pair[aria-pressed=true] small")) == name
  expect tab.texts(css(".findings dd, .rejected li")) == findings
}

test "the shoes and the dance are still there after a reload" {
  tab = open_tab("/")
  tap_a_take(tab, swung_times())
  tab.click("Plum")
  tab.press_in("Who tapped?", "enter")
  tab.click("March")
  tab.reload()
  expect is_on(tab, role(:button, "Guest 1")) and is_on(tab, "March")
  expect leans_shown(tab) == own_leans
  expect tab.attribute(css(".foot:first-of-type .upper"), "fill") == "#94509e"
}

test "people who give no name are told apart, and a discarded take isn't kept" {
  tab = open_tab("/")
  keep_a_take(tab, "")
  keep_a_take(tab, "   ")
  tap_a_take(tab, swung_times())
  tab.click("Discard")
  expect names(tab) == ["Grandfather", "Aunt Rosa", "Uncle Theo", "Guest 1", "Guest 2"]
}

test "a take with too few taps can't be kept" {
  tab = open_tab("/")
  tap_a_take(tab, [0, 2400, 4800])
  expect tab.texts(css("dialog footer button")) == ["Close", "Tap again"]
}

test "one's own shoes can be thrown out and put back, but not the family's" {
  tab = open_tab("/")
  expect not tab.is_visible("Throw these out")
  keep_a_take(tab, "Nana")
  tab.click("Throw these out")
  tab.click("Yes, throw them out")
  expect names(tab).size == 3 and is_on(tab, role(:button, "Grandfather"))
  tab.click("Put them back")
  expect is_on(tab, role(:button, "Nana")) and leans_shown(tab) == own_leans
}

test "throwing shoes out asks first, by name, and they stay in use without a yes" {
  tab = open_tab("/")
  keep_a_take(tab, "Nana")
  tab.click("Throw these out")
  expect tab.has_text(css("dialog"), "Throw out Nana’s shoes?") and names(tab).size == 4

  // Enter presses whichever button has the focus.
  answer = each("No, keep them", "escape", "enter")
  if answer == "No, keep them" { tab.click(answer) } else { tab.press(answer) }
  expect tab.count(css("dialog")) == 0 and not tab.is_visible("Put them back")
  expect is_on(tab, role(:button, "Nana")) and leans_shown(tab) == own_leans
  tab.reload()
  expect is_on(tab, role(:button, "Nana"))
}

test "the longest name fits a phone, in the question and on the page" {
  set_time_limit(120s)
  tab = open_tab("/")
  tab.resize(340, 700)
  keep_a_take(tab, "W".repeat(24))
  expect not tab.overflows_horizontally(css("html"))
  tab.click("Throw these out")
  expect not tab.overflows_horizontally(css("dialog"))
}

test "a yes throws out the pair that was named, though another tab has changed shoes since" {
  (first, second) = (open_tab("/"), open_tab("/"))
  keep_a_take(first, "Papa")
  keep_a_take(first, "Nana")
  first.click("Throw these out")
  second.click(role(:button, "Papa"))
  first.click("Yes, throw them out")
  expect names(first)[3..] == ["Papa"] and names(second) == names(first)
}

test "Escape or a reload drops a take that hasn't been kept, without asking" {
  tab = open_tab("/")
  tap_a_take(tab, swung_times())
  if each(true, false) { tab.press("escape") } else { tab.reload() }
  expect tab.count(css("dialog")) == 0 and names(tab).size == 3
}

test "a blend that ended when shoes were thrown out doesn't come back by itself" {
  tab = open_tab("/")
  keep_a_take(tab, "Nana")
  tab.type("Blend with", "Grandfather")
  tab.click("Throw these out")
  tab.click("Yes, throw them out")
  expect tab.is_visible("all Grandfather")
  tab.click(role(:button, "Aunt Rosa"))
  expect tab.is_visible("all Aunt Rosa")
}

test "two tabs share the rack and the dance, and Undo in one doesn't erase the other's work" {
  first = open_tab("/")
  second = open_tab("/")
  first.click("March")
  tap_a_take(first, swung_times())
  keep_a_take(second, "Second")
  second.click("Boogie")
  first.type("Who tapped?", "First")
  first.click("Dance on these shoes")
  expect names(first)[3..] == ["Second", "First"] and names(second) == names(first)
  expect is_on(first, "Boogie") and first.is_disabled("Undo")
}

test "a damaged save is ignored" {
  tab = open_blank_tab()
  tab.store(:local, "dance", `{"pattern": {"rows": [1]}}`)
  tab.store(:local, "shoes", `[{`)
  tab.visit("/")
  expect is_on(tab, "Soft shoe") and names(tab).size == 3
}

test "new shoes can still be danced on when there's no room to save them" {
  tab = open_tab("/")
  tab.set_storage_full(true)
  keep_a_take(tab, "Nana")
  expect leans_shown(tab) == own_leans
}
