import test_tabs { BrowserTab, css, open_tab, role }
import ../helpers { is_on }

with test_tabs

test "choosing shoes in another tab leaves Undo and Redo alone" {
  (first, second) = (open_tab("/"), open_tab("/"))
  first.click("March")
  first.click("Clear")
  second.click(role(:button, "Aunt Rosa"))
  second.type("Tempo", "121")
  second.type("Exaggerate", "150")
  first.click("Undo")
  for tab in [first, second] {
    expect is_on(tab, "March") and is_on(tab, role(:button, "Aunt Rosa"))
    expect (tab.value("Tempo"), tab.value("Exaggerate")) == ("121", "150")
  }

  second.type("Tempo", "122")
  first.click("Redo")
  expect first.count(css(".note")) == 0 and first.value("Tempo") == "122"
}
