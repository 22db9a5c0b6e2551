// Links to a dance. It goes after the "#", which a browser doesn't send to any server.
import browser
import router
import widgets/toasts
import ../rules/dance { Dance }
import ../rules/parcel { Parcel, unpack }
import ./closet
import ./studio

const prefix = "dance="

pub fn link_to_dance() -> Text {
  here = "{window.location.origin}{window.location.pathname}"
  "{here}#{prefix}{Parcel(studio.dance, studio.cast).pack()}"
}

task open_links {
  restart on router.url

  fragment = router.fragment()
  packed = fragment.strip_prefix(prefix) else return
  if unpack(packed) is some(parcel) {
    receive(parcel)
  } else {
    toasts.show("That link is damaged. Part of it may have been cut off.", kind: :error)
  }

  // Otherwise a reload would open the link again, and undo whatever had been changed since.
  router.replace("./")
}

action receive(parcel: Parcel) {
  overlap if running

  own = copy studio.dance
  for shoes in parcel.shoes { closet.add(shoes) }
  studio.load(parcel.dance)
  news = "Someone has sent you a dance. Press Play to hear it."
  if own == Dance {} or own == parcel.dance {
    toasts.show(news)
  } else if await toasts.show_with_button(news, "Back to mine", duration: 0s) {
    studio.load(own)
  }
}
