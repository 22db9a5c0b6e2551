// Links to a dance. It goes after the "#", which a browser doesn't send to any server.
import browser
import router
import storage
import widgets/toasts
import ../rules/parcel { Parcel, unpack }
import ../rules/shelf { Shelf }
import ./closet
import ./stand
import ./studio

const prefix = "dance="

live shelf = storage.slot("shelf", Shelf {})
pub live can_go_back = not @shelf.value.dances.is_empty()

pub fn link_to_dance() -> Text {
  here = "{window.location.origin}{window.location.pathname}"
  "{here}#{prefix}{Parcel(studio.dance, studio.cast).pack()}"
}

task open_links {
  restart on router.url

  fragment = router.fragment()
  packed = fragment.strip_prefix(prefix) else return
  if unpack(packed) is some(parcel) {
    receive(parcel)
  } else {
    toasts.show("That link is damaged. Part of it may have been cut off.", kind: :error)
  }

  // Otherwise a reload would open the link again, and undo whatever had been changed since.
  router.replace("./")
}

fn receive(parcel: Parcel) {
  stand.close()
  current = copy studio.dance
  @shelf.change(it => it.make_way(current, parcel.dance))
  for shoes in parcel.shoes { closet.add(shoes) }
  studio.load(parcel.dance)
  aside = if @can_go_back { " “Back to mine” brings back your own." } else { "" }
  toasts.show("Someone has sent you a dance. Press Play to hear it.{aside}", duration: 10s)
}

pub fn go_back() {
  current = copy studio.dance
  if @shelf.change(it => it.take_back(current)) is some(own) { studio.load(own) }
}
