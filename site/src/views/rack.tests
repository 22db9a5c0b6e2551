import test_tabs { BrowserTab, css, open_tab, role }
import ../helpers { is_inside, is_on, leans_shown, open_wearing, steady_times }
import ../rules/takes { Take, Tap }

with test_tabs

// The colors of the shoes that Grandfather has on in the picture.
fn worn(tab: BrowserTab) -> (Text?, Text?) {
  (
    tab.attribute(css(".foot:nth-of-type(1) .upper"), "fill"),
    tab.attribute(css(".foot:nth-of-type(2) .upper"), "fill"),
  )
}

test "each pair says what it's like, and lends its own lilt" {
  tab = open_tab("/")
  expect tab.texts(css(".pair small")) == ["An easy swing", "Snatches each &", "Drags 2 and 4"]
  tab.click(role(:button, "Aunt Rosa"))
  expect is_on(tab, role(:button, "Aunt Rosa")) and not is_on(tab, role(:button, "Grandfather"))
  expect leans_shown(tab) == "0 −35 +3 −60 0 −35 0 −65"
  expect worn(tab) == ("#c93a4b", "#c93a4b")

  // Her last step is 260 ticks early, and a step is 20 units wide.
  expect tab.attribute(css(".pair[aria-pressed=true] circle:last-of-type"), "cx") == "135"
}

test "a blend goes from one person's lilt to the other's" {
  tab = open_tab("/")
  expect tab.is_disabled("Blend")
  tab.type("Blend with", "Aunt Rosa")
  tab.type("Blend", "20")
  expect tab.is_visible("80% Grandfather, 20% Aunt Rosa")
  expect leans_shown(tab) == "0 +57 +1 +60 −1 +57 0 +61"
  expect worn(tab) == ("#a4552a", "#c93a4b")
  tab.type("Blend", "100")
  expect leans_shown(tab) == "0 −35 +3 −60 0 −35 0 −65"
  expect worn(tab) == ("#c93a4b", "#c93a4b")
  tab.type("Blend with", "Nobody")
  expect leans_shown(tab) == "0 +80 0 +90 −1 +80 0 +93"
}

test "choosing the partner's shoes makes the two change places" {
  tab = open_tab("/")
  tab.type("Blend with", "Uncle Theo")
  tab.type("Blend", "30")
  tab.click(role(:button, "Uncle Theo"))
  expect tab.is_visible("70% Uncle Theo, 30% Grandfather")
  expect tab.value("Blend with") == "grandfather"
  expect tab.texts(css("option")) == ["Nobody", "Grandfather", "Aunt Rosa"]
}

test "a feel can be exaggerated, until its steps would collide" {
  tab = open_tab("/")
  tab.type("Exaggerate", "200")
  expect leans_shown(tab) == "0 +160 0 +180 −2 +160 0 +185"
  expect not tab.has_text(css(".mixer + p"), "Held")

  // His longest lean is 370 ticks, and 229% of that is as much as fits in 850.
  tab.type("Exaggerate", "250")
  expect tab.has_text(css(".mixer + p"), "Held at 229%")
  expect leans_shown(tab) == "0 +183 0 +206 −2 +183 0 +212"
}

test "touching the lilt puts her back on the shoes" {
  tab = open_tab("/")
  tab.click("On her own")
  expect tab.has_text(css(".mixer + p"), "on her own")
  tab.type("Exaggerate", "50")
  expect is_on(tab, "On the shoes") and leans_shown(tab) == "0 +40 0 +45 0 +40 0 +46"
}

test "a last footprint that leans a long way is drawn whole" {
  set_time_limit(120s)
  tab = open_wearing(Take { pace: :brisk, taps: steady_times(0, 190).map(time => Tap(time)) })
  tab.resize(390, 800)
  strip = ".pair[aria-pressed=true] .footprints"
  expect tab.bounding_boxes(css("{strip} circle"))
    .all(it => is_inside(it, tab.bounding_box(css(strip))))
}
