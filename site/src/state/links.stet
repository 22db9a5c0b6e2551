// Links to a dance. It goes after the "#", which a browser doesn't send to any server.
import browser
import router
import storage
import widgets/toasts
import ../rules/parcel { Parcel, unpack }
import ../rules/shelf { Shelf, Source, Swap }
import ./closet
import ./stand
import ./studio

const prefix = "dance="

live shelf = storage.slot("shelf", Shelf {})
pub live can_go_back = not @shelf.value.dances.is_empty()

pub fn link_to_dance() -> Text {
  here = "{window.location.origin}{window.location.pathname}"
  "{here}#{prefix}{Parcel(studio.dance, studio.cast).pack()}"
}

task open_links {
  restart on router.url

  fragment = router.fragment()
  packed = fragment.strip_prefix(prefix) else return
  if unpack(packed) is some(parcel) {
    receive(parcel)
  } else {
    toasts.show("That link is damaged. Part of it may have been cut off.", kind: :error)
  }

  // Otherwise a reload would open the link again, and undo whatever had been changed since.
  router.replace("./")
}

fn receive(parcel: Parcel) {
  swap = set_aside_for(:link(parcel.dance)) else {
    refuse("That link wasn’t opened.")
    return
  }

  stand.close()
  for shoes in parcel.shoes { closet.add(shoes) }
  studio.load(swap.incoming)

  // The link can be opened again, so its dance stays even if it couldn't be saved.
  is_saved = studio.is_saved and (closet.is_saved or parcel.shoes.is_empty())
  is_promised = @can_go_back and not @shelf.has_failed
  unsaved = if is_saved { "" } else { ", which is open unsaved" }
  aside = if is_promised { " “Back to mine” brings back your own." } else { "" }
  toasts.show("Someone has sent you a dance{unsaved}. Press Play to hear it.{aside}", duration: 10s)
}

pub fn go_back() {
  // A tab that has been asleep may not have heard that another has gone back already.
  @shelf.read_again()
  studio.read_again()
  if not @can_go_back { return }

  if set_aside_for(:shelf) is some(swap) {
    studio.load(swap.incoming)

    // The dance that came back has to be stored somewhere. If the shelf's save failed, then the
    // stored shelf still has it, and so going back works even with no storage at all.
    is_still_on_stored_shelf = @shelf.has_failed
    if studio.is_saved or is_still_on_stored_shelf { return }
    restore_shelf(swap)
    studio.load(swap.outgoing)
  }

  refuse("You can’t go back just now.")
}

// The shelf and the dance are two saves, and either can fail. So every swap saves the shelf here
// first, and only the swap that this gives may be loaded. With none, the shelf is as it was.
pub fn set_aside_for(source: Source) -> Swap? {
  studio.read_again()
  (showing, stored) = (copy studio.dance, studio.stored_dance())
  swap = try @shelf.change(it => it.begin_swap(source, showing, stored))
  if swap.needs_saved_shelf and @shelf.has_failed {
    restore_shelf(swap)
    return none
  }

  swap
}

fn restore_shelf(swap: Swap) { @shelf.change(it => it = swap.old_shelf) }

fn refuse(outcome: Str) {
  toasts.show(
    "{outcome} This browser has no room to keep both dances, so yours are left as they were.",
    kind: :error,
    duration: 10s,
  )
}
