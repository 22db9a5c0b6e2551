import test_tabs { BrowserTab, css, open_tab, role, wait }
import ../helpers { FakeSpeaker }
import ../sound/speaker { Speaker }

with test_tabs, Speaker = FakeSpeaker {}

// His left foot's transform begins "translate(X Y)", and Y is negative while it's in the air.
fn left_lift(tab: BrowserTab) -> F64 {
  transform = tab.attribute(css(".foot:first-of-type"), "transform") else panic("he has no foot")
  y = transform.cut(')').0.cut(' ').1 else panic("the transform has another form")
  -(y.to_float() else panic("the transform has another form"))
}

test "he dances while the band plays, and stands still once it stops" {
  tab = open_tab("/")
  expect left_lift(tab) == 0.0
  tab.click("Play")

  // This is the middle of the first step, which is 1320 ticks long.
  wait(290ms)
  expect left_lift(tab).is_near(17.2, 0.5)
  tab.click("Stop")
  expect left_lift(tab) == 0.0
}

test "when she steps off, he stands and watches" {
  tab = open_tab("/")
  expect tab.is_visible(role(:img, "A small girl dances on her grandfather’s shoes"))
  tab.click("On her own")
  tab.click("Play")
  wait(290ms)
  expect tab.is_visible(role(:img, "A small girl marches stiffly beside her grandfather"))
  expect left_lift(tab) == 0.0
}
