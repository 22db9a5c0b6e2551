// A pair of shoes is someone's take, with a name to it. Its feel is always read afresh from the
// taps.
import ./feel { Feel }
import ./reading { read_take }
import ./takes { Take }

pub table Leather | label: Str | color: Literal {
  chestnut        | "Chestnut" | "#a4552a"
  cherry          | "Cherry"   | "#c93a4b"
  blue            | "Blue"     | "#3f73c4"
  green           | "Green"    | "#3d8a5a"
  plum            | "Plum"     | "#94509e"
  gold            | "Gold"     | "#bd8613"
}

pub const longest_name = 24
pub type Name = Text where not it.is_blank() and it.char_count() <= longest_name

pub data Shoes { key id: Text, name: Name, leather: Leather, tapped: Take }

// A take with too few good taps can't be kept, but a link or a damaged save could still have one.
pub fn Shoes.feel(self) -> Feel? { read_take(@tapped).feel }
