// A pair of shoes is someone's take, with a name to it. Its feel is always read afresh from the
// taps.
import json { Json }
import ./feel { Feel }
import ./reading { read_take }
import ./takes { Take }

pub table Leather | label: Str | color: Literal {
  chestnut        | "Chestnut" | "#a4552a"
  cherry          | "Cherry"   | "#c93a4b"
  blue            | "Blue"     | "#3f73c4"
  green           | "Green"    | "#3d8a5a"
  plum            | "Plum"     | "#94509e"
  gold            | "Gold"     | "#bd8613"
}

pub const longest_name = 24
pub type Name = Text where not it.is_blank() and it.char_count() <= longest_name

pub data Shoes { key id: Text, name: Name, leather: Leather, tapped: Take }
pub Shoes is Json

// A take with too few good taps can't be kept, but a link or a damaged save could still have one.
pub fn Shoes.feel(self) -> Feel? { read_take(@tapped).feel }

// A name for someone who didn't give one.
pub fn guest_name(rack: [Shoes]) -> Name {
  var number = 1
  while rack.any(shoes => shoes.name == "Guest {number}") { number += 1 }
  Name("Guest {number}")
}

// The color that the fewest pairs have.
pub fn spare_leather(rack: [Shoes]) -> Leather {
  Leather.all.min_by(leather => rack.count(shoes => shoes.leather == leather))
    else panic("there are colors")
}
