// Links to a dance. It goes after the "#", which a browser doesn't send to any server.
import browser
import router
import storage
import widgets/toasts
import ../rules/dance { Dance }
import ../rules/parcel { Parcel, unpack }
import ../rules/shelf { Shelf }
import ./closet
import ./stand
import ./studio

const prefix = "dance="

live shelf = storage.slot("shelf", Shelf {})
pub live can_go_back = not @shelf.value.dances.is_empty()

pub fn link_to_dance() -> Text {
  here = "{window.location.origin}{window.location.pathname}"
  "{here}#{prefix}{Parcel(studio.dance, studio.cast).pack()}"
}

task open_links {
  restart on router.url

  fragment = router.fragment()
  packed = fragment.strip_prefix(prefix) else return
  if unpack(packed) is some(parcel) {
    receive(parcel)
  } else {
    toasts.show("That link is damaged. Part of it may have been cut off.", kind: :error)
  }

  // Otherwise a reload would open the link again, and undo whatever had been changed since.
  router.replace("./")
}

fn receive(parcel: Parcel) {
  current = studio.newest_dance()
  if not set_aside_for(parcel.dance, it => it.make_way(current, parcel.dance)) {
    refuse("That link wasn’t opened.")
    return
  }

  stand.close()
  for shoes in parcel.shoes { closet.add(shoes) }
  studio.load(parcel.dance)

  is_saved = studio.is_saved and (closet.is_saved or parcel.shoes.is_empty())
  is_promised = @can_go_back and not @shelf.has_failed
  unsaved = if is_saved { "" } else { ", which is open unsaved" }
  aside = if is_promised { " “Back to mine” brings back your own." } else { "" }
  toasts.show("Someone has sent you a dance{unsaved}. Press Play to hear it.{aside}", duration: 10s)
}

pub fn go_back() {
  @shelf.read_again()
  (before, current) = (copy @shelf.value, studio.newest_dance())
  own = before.dances.last() else return
  if set_aside_for(own, it => _ = it.take_back(current)) {
    studio.load(own)
    if studio.is_saved or @shelf.has_failed { return }

    // It has left the stored shelf and isn't stored anywhere else, so all goes back as it was.
    @shelf.change(it => it = before)
    studio.load(current)
  }

  refuse("You can’t go back just now.")
}

// Rearranges the shelf, and says whether `next` may now be saved over the stored dance. If it may
// not, the shelf is as it was.
pub fn set_aside_for(next: Dance, rearrange: pure fn(edit Shelf)) -> Bool {
  @shelf.read_again()
  before = copy @shelf.value
  var at_risk = studio.stored_dance()
  if at_risk is some(stored) and (stored == next or not before.is_own(stored)) { at_risk = none }
  @shelf.change(it => {
    rearrange(edit it)
    if at_risk is some(own) { it.keep(own) }
  })

  if at_risk is none or not @shelf.has_failed { return true }
  @shelf.change(it => it = before)
  false
}

fn refuse(outcome: Str) {
  toasts.show(
    "{outcome} This browser has no room to keep both dances, so yours are left as they were.",
    kind: :error,
    duration: 10s,
  )
}
