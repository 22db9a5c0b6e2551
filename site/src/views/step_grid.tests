import test_tabs { BrowserTab, css, open_tab, role }
import ../helpers { is_on, leans_shown, open_wearing }
import ../rules/dance { Dance }
import ../rules/pattern { Pattern }
import ../rules/takes { Take, Tap }

with test_tabs

fn note_count(tab: BrowserTab) -> Int { tab.count(css(".note")) }

test "the grid says how far Grandfather leans on each step" {
  tab = open_tab("/")

  // At 120 beats a minute a step is 250 ms, so a lean of 320 ticks is 80 ms.
  bar: List<Text> = ["0", "+80", "0", "+90", "−1", "+80", "0", "+93"]
  expect tab.texts(css(".lean")) == bar + bar
}

test "a new note takes on the lean of its step" {
  tab = open_tab("/")
  tab.click("Clear")
  expect note_count(tab) == 0 and tab.has_text(css(".page"), "She has no steps yet")
  tab.click("Piano, bar 2, the & of 2")
  expect note_count(tab) == 1 and is_on(tab, "Piano, bar 2, the & of 2")

  // Its peg is halfway across the cell, and it leans by 36% of a step.
  expect (tab.attribute(css("#cell-piano-11 .note"), "style") else "").contains("left: 86")
  tab.click("Piano, bar 2, the & of 2")
  expect note_count(tab) == 0
}

test "edits, presets and clearing can each be undone and redone" {
  tab = open_tab("/")
  expect tab.is_disabled("Undo") and is_on(tab, "Soft shoe") and note_count(tab) == 46
  tab.click("Bell, bar 1, beat 1")
  expect not is_on(tab, "Soft shoe")
  tab.click("Music box")
  tab.click("Music box")
  tab.click("Clear")
  tab.click("Undo")
  expect note_count(tab) == 23
  tab.click("Undo")
  expect note_count(tab) == 45
  tab.click("Redo")
  expect is_on(tab, "Music box")
  tab.click("March")
  expect tab.is_disabled("Redo")
}

test "the arrow keys go round the grid, and Enter changes a note" {
  tab = open_tab("/")
  tab.press_in("Bell, bar 1, beat 1", "left")
  tab.press("down")
  expect tab.is_focused("Piano, bar 2, the & of 4")
  tab.press("enter")
  expect is_on(tab, "Piano, bar 2, the & of 4")
  expect tab.count(css(".cell[tabindex='0']")) == 1
}

// Clicks whatever is on top at the middle of this element of the grid.
fn click_over(tab: BrowserTab, selector: Str) {
  (spot, grid) = (tab.bounding_box(css(selector)), tab.bounding_box(css(".bars")))
  (x, y) = (spot.x + spot.width / 2.0, spot.y + spot.height / 2.0)
  tab.point_at(css(".bars"), x - grid.x, y - grid.y)
  tab.pointer_down()
  tab.pointer_up()
}

test "on a phone, a peg can be clicked though the last note leans over it" {
  set_time_limit(120s)
  tab = open_tab("/")
  tab.resize(390, 800)
  tab.click("Clear")
  tab.type("Exaggerate", "250")
  tab.click("Bell, bar 1, the & of 2")
  click_over(tab, "#cell-bell-4")
  expect is_on(tab, "Bell, bar 1, the & of 2") and is_on(tab, "Bell, bar 1, beat 3")
}

test "each peg adds and removes its own note, however far the others lean" {
  set_time_limit(120s)
  tab = open_tab("/")
  tab.resize(each(340, 1280), 800)
  tab.click("Clear")
  tab.click(role(:button, each("Grandfather", "Aunt Rosa")))
  tab.type("Exaggerate", "250")
  for is_adding in [true, false] {
    for column in 0..9 {
      click_over(tab, "#cell-bell-{column}")
      expect is_on(tab, css("#cell-bell-{column}")) == is_adding
      expect note_count(tab) == if is_adding { column + 1 } else { 8 - column }
    }
  }
}

test "a note that leans into the next cell can still be clicked away" {
  set_time_limit(120s)
  tab = open_tab("/")
  tab.resize(each(340, 1280), 800)
  tab.click("Clear")
  tab.type("Exaggerate", "200")
  tab.click("Bell, bar 1, the & of 2")
  click_over(tab, ".note")
  expect note_count(tab) == 0
}

// The grid is the band of color that each voice has across a bar, or across both.
fn are_notes_on_the_grid(tab: BrowserTab) -> Bool {
  Voice.all.all(voice => {
    band = tab.bounding_boxes(css(".bar > .{voice.name}"))
    tab.bounding_boxes(css(".{voice.name} .note")).all(note => {
      row = band.filter(it => it.y <= note.y + note.height / 2.0 <= it.y + it.height)
      [note.x, note.x + note.width].all(x => row.any(it => it.x <= x <= it.x + it.width))
    })
  })
}

test "on Grandfather's shoes at 250%, the last notes lie on the grid" {
  set_time_limit(120s)
  tab = open_tab("/")
  tab.resize(1280, 800)
  tab.click("Boogie")
  tab.type("Exaggerate", "250")
  expect are_notes_on_the_grid(tab)
}

// No groove leans by more than a step, which at this tempo is 250 ms.
test "every note lies on the grid, even a whole step before the first peg or after the last" {
  set_time_limit(120s)
  (lates, leans) = each(
    ([-120, -60, 0, 0, 0, 0, 0, -60], "−250 −125 0 0 0 0 0 −125"),
    ([60, 0, 0, 0, 0, 0, 0, 120], "+125 0 0 0 0 0 0 +250"),
  )
  taps = List.filled_by(32, step => Tap(step * 300 + lates[step % 8]))
  full = Dance { pattern: Pattern { rows: List.filled(6, u16.max_value()) }, strength: 250 }
  tab = open_wearing(Take { pace: :brisk, taps }, dance: full)
  expect leans_shown(tab) == leans and note_count(tab) == 96
  for width in [340, 390, 640, 700, 900, 1280, 1920] {
    tab.resize(width, 800)
    expect are_notes_on_the_grid(tab) and not tab.overflows_horizontally(css("html"))
  }
}

test "on a small phone, the longest figures don't run into each other" {
  set_time_limit(120s)
  tab = open_tab("/")
  tab.resize(340, 800)
  tab.click(role(:button, "Uncle Theo"))
  tab.type("Exaggerate", "250")
  tab.type("Tempo", "60")
  expect leans_shown(tab).contains("+142 +224 −142")
  expect not tab.overflows_horizontally(css(".bar:first-child .lean", text: "+224"))
}
