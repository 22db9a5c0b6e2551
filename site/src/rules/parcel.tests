import ./family { grandfather }
import ./takes { Shift, Take }

const nana = Shoes { ..grandfather, id: "nana", name: "Nana ❤ & co?" }
const stranger = Shoes { ..grandfather, id: "stranger" }

test "a parcel has just the shoes that the other person will lack, and unpacks as it was" (
  dance: Dance,
) {
  blended = Dance { ..dance, lead: "aunt-rosa", partner: "nana" }
  parcel = Parcel(blended, blended.cast(family + [nana, stranger]))
  expect parcel == Parcel { dance: blended, shoes: [nana] }
  expect unpack(parcel.pack()) == parcel
}

test "a link that's cut short, or has shoes with no feel, is refused" {
  packed = Parcel { dance: Dance {}, shoes: [nana] }.pack()
  expect unpack(packed.first_bytes(packed.size - 8)) is none
  empty = Shoes { ..nana, tapped: Take { pace: :slow, taps: [] } }
  expect unpack(Parcel { dance: Dance {}, shoes: [empty] }.pack()) is none
}

test "a link holds the reading that was chosen" (shift: Shift) {
  parcel = Parcel {
    dance: Dance {},
    shoes: [Shoes { ..nana, tapped: nana.tapped.with_shift(shift) }],
  }

  expect unpack(parcel.pack()) == parcel
}
