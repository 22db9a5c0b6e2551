import codec
import json
import test_tabs { BrowserTab, css, open_blank_tab, open_tab, role, wait }
import ../helpers {
  FakeSpeaker, is_on, keep_a_take_set_right, leans_shown, open_song, share, swung_times, tap_a_take,
}
import ../rules/dance { Dance, Tempo }
import ../song/samples { five_notes }
import ../sound/speaker { Speaker }

with test_tabs, Speaker = FakeSpeaker {}

test "a friend who opens the link gets the steps, the blend and the shoes" {
  tab = open_tab("/")
  tap_a_take(tab, swung_times())
  tab.type("Who tapped?", "Nana")
  tab.click("Dance on these shoes")
  tab.click("March")
  tab.type("Tempo", "100")
  tab.type("Blend with", "Grandfather")
  address = share(tab)

  friend = open_tab(address, browser: "friend")
  expect is_on(friend, "March") and friend.is_visible("50% Nana, 50% Grandfather")
  expect leans_shown(friend) == "0 +86 0 +92 0 +86 0 +93"
  friend.visit(address)
  expect friend.count(css(".pair")) == 4
}

test "the reading that was chosen is there after a reload, and in another browser" {
  tab = open_tab("/")
  keep_a_take_set_right(tab)
  expect leans_shown(tab) == "0 +83 0 +83 0 +83 0 +83"
  tab.reload()
  for it in [tab, open_tab(share(tab), browser: "friend")] {
    expect leans_shown(it) == "0 +83 0 +83 0 +83 0 +83"
    expect it.texts(css(".findings dd")) == ["32 of 32", "150 ms late"]
    expect it.texts(css(".pair[aria-pressed=true] small")) == ["An easy swing"]
  }
}

// Another reading would match more of these taps.
test "a save or a link that names no reading has its first" {
  taps = List.filled_by(32, step => "{step * 300 + 150 + step % 2 * 100}").join(",")
  shoes =
    `[{"id":"nana","name":"Nana","leather":"gold","tapped":{"pace":"brisk","taps":[` + "{taps}]}}]"
  dance = `{"lead":"nana"}`
  tab = open_blank_tab()
  tab.store(:local, "shoes", shoes)
  tab.store(:local, "dance", dance)
  tab.visit("/")
  packed = codec.base64_url("\{\"dance\":{dance},\"shoes\":{shoes}}")
  for it in [tab, open_tab("/#dance={packed}", browser: "friend")] {
    expect it.texts(css(".findings dd")) == ["31 of 32", "50 ms early"]
    expect leans_shown(it) == "0 −83 0 −83 0 −83 0 −83"
  }
}

test "a reload doesn't open the link again" {
  tab = open_tab("/")
  friend = open_tab(share(tab), browser: "friend")
  friend.click("Boogie")
  friend.reload()
  expect friend.address() == "/" and is_on(friend, "Boogie")
}

test "someone who had a dance of their own can go back to it" {
  tab = open_tab("/")
  tab.click("March")
  friend = open_tab("/", browser: "friend")
  friend.click("Boogie")
  friend.click(role(:button, "Uncle Theo"))
  friend.visit(share(tab))
  expect is_on(friend, "March") and friend.has_text(css(".toast"), "brings back your own")
  friend.click("Back to mine")
  expect is_on(friend, "Boogie") and is_on(friend, role(:button, "Uncle Theo"))
  expect not friend.is_visible(role(:button, "Back to mine"))
}

test "a damaged link is reported, and changes nothing" {
  tab = open_tab("/")
  tab.click("March")
  tab.visit("/#dance=eyJkYW5j")
  expect tab.has_text(css(".toast"), "That link is damaged") and is_on(tab, "March")
}

test "a link that's opened in a tab of its own, which is then closed, doesn't cost someone their dance" {
  sender = open_tab("/")
  sender.click("March")
  friend = open_tab("/", browser: "friend")
  friend.click("Boogie")
  friend.click(role(:button, "Uncle Theo"))
  open_tab(share(sender), browser: "friend").close()
  expect is_on(friend, "March")
  friend.reload()
  friend.click("Back to mine")
  expect is_on(friend, "Boogie") and is_on(friend, role(:button, "Uncle Theo"))
}

fn open_link_at(tab: BrowserTab, tempo: Tempo) {
  tab.visit("/#dance={Parcel { dance: Dance { tempo }, shoes: [] }.pack()}")
}

// Presses "Back to mine", and says which tempo that gives.
fn tempo_back(tab: BrowserTab) -> Text {
  tab.click("Back to mine")
  tab.value("Tempo")
}

test "a link's dance that has been changed takes turns with one's own" {
  tab = open_tab("/")
  tab.type("Tempo", "99")
  open_link_at(tab, 60)
  tab.type("Tempo", "70")
  expect List.filled_by(3, _ => tempo_back(tab)) == ["99", "70", "99"]
}

test "a link's dance that has been changed is set aside for the next link too" {
  tab = open_tab("/")
  tab.type("Tempo", "99")
  open_link_at(tab, 60)
  tab.type("Tempo", "70")
  open_link_at(tab, 180)
  expect List.filled_by(3, _ => tempo_back(tab)) == ["70", "99", "70"]
}

test "a link is refused if a saved dance can't be set aside, and then changes nothing" {
  tab = open_tab("/")
  tab.type("Tempo", "99")
  open_song(tab, five_notes())
  tab.set_storage_full(true)
  open_link_at(tab, 60)
  expect tab.has_text(css(".toasts"), "That link wasn’t opened")
  expect not tab.is_visible(role(:button, "Back to mine"))
  tab.click("Close the song")
  expect tab.value("Tempo") == "99"
  tab.set_storage_full(false)
  open_link_at(tab, 60)
  expect tab.value("Tempo") == "60" and tempo_back(tab) == "99"
}

test "with no saved dance to lose, a link opens unsaved, and the page says so" {
  tab = open_tab("/")
  tab.set_storage_full(true)
  tab.type("Tempo", "99")
  open_link_at(tab, 60)
  expect tab.has_text(css(".toasts"), "which is open unsaved")
    and not tab.has_text(css(".toasts"), "brings back your own")
  expect tab.value("Tempo") == "60" and tempo_back(tab) == "99"
}

test "after a failed save, a link sets aside both the dance that's showing and the saved one" {
  tab = open_tab("/")
  tab.type("Tempo", "99")
  tab.set_storage_full(true)
  tab.type("Tempo", "130")
  tab.set_storage_full(false)
  open_link_at(tab, 60)
  expect List.filled_by(3, _ => tempo_back(tab)) == ["130", "99", "130"]
}

test "on a phone, what's said of a link isn't covered by the notice of a failed save" {
  set_time_limit(120s)
  tab = open_tab("/")
  tab.resize(340, 700)
  tab.set_storage_full(true)
  open_link_at(tab, 60)
  wait(1s)
  toast = tab.bounding_box(css(".toast"))
  expect toast.y + toast.height <= tab.bounding_box(css("#notices p")).y
}

test "with no room, Back to mine only leaves a link's dance that hasn't been changed" {
  tab = open_tab("/")
  tab.type("Tempo", "99")
  open_link_at(tab, 60)
  is_changed = each(true, false)
  if is_changed { tab.type("Tempo", "70") }
  tab.set_storage_full(true)
  expect tempo_back(tab) == if is_changed { "70" } else { "99" }
  expect tab.has_text(css(".toasts"), "You can’t go back just now") == is_changed
  tab.set_storage_full(false)
  tab.reload()
  expect tempo_back(tab) == "99"
}

test "a link sets aside a dance that another tab saved while this one slept" {
  tab = open_tab("/")
  tab.store(:local, "dance", json.encode(Dance { tempo: 99 }), is_heard: false)
  open_link_at(tab, 60)
  expect tempo_back(tab) == "99"
}

test "Back to mine only catches up if another tab went back while this one slept" {
  tab = open_tab("/")
  tab.type("Tempo", "99")
  open_link_at(tab, 60)
  tab.store(:local, "shelf", json.encode(Shelf {}), is_heard: false)
  tab.store(:local, "dance", json.encode(Dance { tempo: 99 }), is_heard: false)
  expect tempo_back(tab) == "99" and not tab.is_visible(role(:button, "Back to mine"))
  expect not tab.has_text(css(".toasts"), "You can’t go back just now")
}

type Move = write | open_slow | open_fast | share_own | open_own | reload | go_back

// Each dance is known by its tempo. Longer runs are in shelf.tests, where they cost less.
test "whatever links are opened, every dance that someone wrote can be had back" {
  set_time_limit(120s)
  moves = [Move.all[each(0..7)], Move.all[each(0..7)]]
  tab = open_tab("/")
  tab.type("Tempo", "99")
  var written = Set<Text>(), own_link = "/"
  written.add("99")
  for i, move in moves {
    match move {
      :write => {
        _ = written.swap_remove(tab.value("Tempo"))
        tab.type("Tempo", "{100 + i}")
        written.add("{100 + i}")
      }
      :open_slow => open_link_at(tab, 60)
      :open_fast => open_link_at(tab, 180)
      :share_own => own_link = share(tab)
      :open_own => tab.visit(own_link)
      :reload => tab.reload()
      :go_back => if tab.is_visible(role(:button, "Back to mine")) { tab.click("Back to mine") }
    }
  }

  // The dance that's showing doesn't count until it has been left and has come back.
  tab.reload()
  for _ in 0..=moves.size {
    if tab.is_visible(role(:button, "Back to mine")) { tab.click("Back to mine") }
    _ = written.swap_remove(tab.value("Tempo"))
  }

  expect written.is_empty()
}
