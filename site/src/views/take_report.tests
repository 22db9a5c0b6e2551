import test_tabs { BrowserTab, css, open_tab, role }
import ../helpers { leans_shown }

with test_tabs

fn habit(tab: BrowserTab) -> Text { tab.texts(css(".habit .figure")).join(" ") }

fn style_of(tab: BrowserTab, selector: Str) -> Text {
  tab.attribute(css(selector), "style") else ""
}

test "Grandfather's taps are all shown, and the rejected ones are explained" {
  tab = open_tab("/")
  expect tab.texts(css(".findings dd")) == ["31 of 34", "40 ms late"]
  expect tab.count(css(".track[data-bar] .dot")) == 31 and tab.count(css(".track .cross")) == 3
  expect tab.texts(css(".rejected li"))
    == ["Count-in, beat 4: too soon", "Bar 2, beat 4: a second tap", "Bar 3, beat 3: a stumble"]
  expect habit(tab) == "0 +96 0 +108 −1 +96 0 +111"

  // His stumble was at 6162 ms, which is 4.54 steps into bar 3, and (0.9 + 4.54) / 9.1 is 59.78%.
  expect style_of(tab, "[data-bar='2'] .cross").contains("left: 59.78%")
}

test "a delay on every tap moves the taps and the steady delay, and nothing else" {
  tab = open_tab("/")
  tab.type("Delay every tap", "60")
  expect tab.texts(css(".findings dd")) == ["31 of 34", "100 ms late"]
  expect style_of(tab, "[data-bar='2'] .cross").contains("left: 61.98%")
  expect habit(tab) == "0 +96 0 +108 −1 +96 0 +111"
  tab.type("Delay every tap", "-50")
  expect tab.texts(css(".findings dd")) == ["31 of 34", "10 ms early"]
  expect habit(tab) == "0 +96 0 +108 −1 +96 0 +111"
  expect leans_shown(tab) == "0 +80 0 +90 −1 +80 0 +93"
}

test "the report follows the shoes, and forgets the delay that was tried" {
  tab = open_tab("/")
  tab.type("Delay every tap", "60")
  tab.click(role(:button, "Aunt Rosa"))
  expect tab.is_visible("How Aunt Rosa tapped")
  expect tab.texts(css(".findings dd")) == ["31 of 33", "15 ms early"]
  expect tab.texts(css(".chart .name")) == ["Bar 1", "Bar 2", "Bar 3", "Bar 4", "After", "Habit"]
}
