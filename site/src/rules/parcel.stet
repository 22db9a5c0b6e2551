// A dance and its shoes, packed up to go in a link.
import codec
import json { Json }
import ./dance { Cast, Dance }
import ./family { family }
import ./shoes { Shoes }

pub data Parcel { dance: Dance, shoes: List<Shoes> } where shoes.size <= 2
Parcel is Json { is_saved = true }

// Everyone has the family's shoes already, and any that the dance isn't using stay at home.
pub fn Parcel.new(dance: Dance, cast: Cast) -> Parcel {
  var used: List<Shoes> = [cast.lead]
  if cast.partner is some(partner) { used.push(partner) }
  Parcel {
    dance: Dance { ..dance, lead: cast.lead.id, partner: cast.partner?.id },
    shoes: used.filter(shoes => not family.has(shoes)),
  }
}

pub fn Parcel.pack(self) -> Text { codec.base64_url(json.encode(self)) }

// Anyone can write a link, so its shoes have to be ones that this page could have made.
pub fn unpack(text: Str) -> Parcel? {
  bytes = try codec.from_base64(text)
  parcel = try json.try_decode<Parcel>(try bytes.utf8())
  if parcel.shoes.any(shoes => shoes.id.is_empty() or shoes.feel() is none) { return none }
  parcel
}
