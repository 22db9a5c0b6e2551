import json
import random
import test_tabs { css, open_tab, role }
import ../helpers { is_on }
import ../rules/parcel { Parcel }
import ../rules/pattern { silence }
import ../rules/presets { Preset }

with test_tabs

test "choosing shoes in another tab leaves Undo and Redo alone" {
  (first, second) = (open_tab("/"), open_tab("/"))
  first.click("March")
  first.click("Clear")
  second.click(role(:button, "Aunt Rosa"))
  second.type("Tempo", "121")
  second.type("Exaggerate", "150")
  first.click("Undo")
  for tab in [first, second] {
    expect is_on(tab, "March") and is_on(tab, role(:button, "Aunt Rosa"))
    expect (tab.value("Tempo"), tab.value("Exaggerate")) == ("121", "150")
  }

  second.type("Tempo", "122")
  first.click("Redo")
  expect first.count(css(".note")) == 0 and first.value("Tempo") == "122"
}

test "Undo takes back a link's steps, and leaves its tempo and another tab's shoes" {
  (first, second) = (open_tab("/"), open_tab("/"))
  first.click("March")
  sent = Dance { pattern: silence, tempo: 60 }
  first.visit("/#dance={Parcel { dance: sent, shoes: [] }.pack()}")
  second.click(role(:button, "Aunt Rosa"))
  first.click("Undo")
  expect is_on(first, "March") and is_on(first, role(:button, "Aunt Rosa"))
  expect first.value("Tempo") == "60"
  first.click("Redo")
  expect first.count(css(".note")) == 0
}

type Move = pick | undo | redo | wear | blend | tempo | exaggerate | open_link

// What one tab's Undo and Redo would bring back. The nearest is last.
data Trail { behind: List<Preset> = [], ahead: List<Preset> = [] }

test "whatever two tabs do, Undo and Redo only end when the other one changes her steps" {
  set_time_limit(120s)

  // Opening tabs is the slow part, so there are a few long runs and not many short ones.
  var draw = random.new(each(1, 2, 3, 4))
  tabs = [open_tab("/"), open_tab("/")]
  var steps = Preset.soft_shoe, trails = [Trail {}, Trail {}]
  for i in 0..60 {
    (own, other) = if draw.below(2) == 1 { (1, 0) } else { (0, 1) }
    (tab, before) = (tabs[own], steps)
    edit trail = trails[own]
    match Move.all[draw.below(Move.all.size)] {
      :pick => {
        preset = Preset.all[draw.below(Preset.all.size)]
        tab.click(preset.label)
        if preset != steps { trail = Trail { behind: trail.behind + [steps] } }
        steps = preset
      }
      :undo => {
        steps = trail.behind.pop() else continue
        trail.ahead.push(before)
        tab.click("Undo")
      }
      :redo => {
        steps = trail.ahead.pop() else continue
        trail.behind.push(before)
        tab.click("Redo")
      }
      :wear => tab.click(role(:button, "Aunt Rosa"))
      :blend => tab.type("Blend with", "Uncle Theo")
      :tempo => tab.type("Tempo", "{100 + i}")
      :exaggerate => tab.type("Exaggerate", "{150 + i % 10 * 10}")
      :open_link => {
        sent = Dance { pattern: steps.pattern(), tempo: 60 }
        tab.visit("/#dance={Parcel { dance: sent, shoes: [] }.pack()}")
      }
    }

    if steps != before { trails[other] = Trail {} }
    for number, it in tabs {
      expect is_on(it, steps.label)
      expect it.is_disabled("Undo") == trails[number].behind.is_empty()
      expect it.is_disabled("Redo") == trails[number].ahead.is_empty()
    }
  }
}

test "a change that a tab slept through ends its Undo only if it was to her steps" {
  tab = open_tab("/")
  tab.click("March")
  preset = each(Preset.march, :boogie)
  missed = Dance { pattern: preset.pattern(), tempo: 99 }
  tab.store(:local, "dance", json.encode(missed), is_heard: false)
  tab.type("Exaggerate", "150")
  expect tab.value("Tempo") == "99" and tab.is_disabled("Undo") == (preset != :march)
}
