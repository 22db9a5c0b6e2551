import test_tabs { BrowserTab, css, open_tab, role, wait }
import ../helpers { FakeSpeaker, open_song }
import ../song/samples { notes_at, one_track, tempo_at }
import ../sound/speaker { Speaker }

with test_tabs, Speaker = FakeSpeaker {}

// His left foot's transform begins "translate(X Y)", and Y is negative while it's in the air.
fn left_lift(tab: BrowserTab) -> F64 {
  transform = tab.attribute(css(".foot:first-of-type"), "transform") else panic("he has no foot")
  y = transform.cut(')').0.cut(' ').1 else panic("the transform has another form")
  -(y.to_float() else panic("the transform has another form"))
}

test "he dances while the band plays, and stands still once it stops" {
  tab = open_tab("/")
  expect left_lift(tab) == 0.0
  tab.click("Play")

  // This is the middle of the first step, which is 1320 ticks long.
  wait(290ms)
  expect left_lift(tab).is_near(17.2, 0.5)
  tab.click("Stop")
  expect left_lift(tab) == 0.0
}

test "when she steps off, he stands and watches" {
  tab = open_tab("/")
  expect tab.is_visible(role(:img, "A small girl dances on her grandfather’s shoes"))
  tab.click("On her own")
  tab.click("Play")
  wait(290ms)
  expect tab.is_visible(role(:img, "A small girl marches stiffly beside her grandfather"))
  expect left_lift(tab) == 0.0
}

test "he dances to a song at its own tempo" {
  tab = open_tab("/")
  open_song(tab, one_track(notes_at([0]) + [tempo_at(0, 1_000_000)]))
  tab.click("Play")

  // This is the middle of the first step. At her tempo it would be the end.
  wait(455ms)
  expect left_lift(tab).is_near(17.2, 0.5)
}
