// All the choices that make up a dance: the pattern, whose shoes it rides on, and how.
import json { Json }
import ./bar { ticks_per_step }
import ./family { grandfather }
import ./feel { Feel, Share, blend, stiff }
import ./groove { Strength }
import ./pattern { Pattern }
import ./presets { Preset }
import ./reading { read_take }
import ./shoes { Shoes }

pub const slowest_tempo = 60
pub const fastest_tempo = 180

// In beats a minute.
pub type Tempo = Int where slowest_tempo <= it <= fastest_tempo

// `lead` and `partner` are the ids of shoes, and `share` is the partner's part in the blend.
pub data Dance {
  pattern: Pattern = Preset.soft_shoe.pattern(),
  tempo: Tempo = 120,
  lead: Text = grandfather.id,
  partner: Text? = none,
  share: Share = 50,
  strength: Strength = 100,
}

pub Dance is Json

// Choosing the partner's shoes makes the two change places.
pub fn Dance.wear(edit self, id: Str, rack: [Shoes]) {
  // It neither starts a blend nor ends one, and brings in no shoes but those that were chosen.
  claim if rack.has(grandfather) and rack.any(shoes => shoes.id == id) {
    (before, after) = ((old self).cast(rack), @cast(rack))
    after.lead.id == id
      and (after.partner is none) == (before.partner is none)
      and (after.partner?.id == before.partner?.id or after.partner?.id == before.lead.id)
  }

  in_use = @cast(rack)
  @partner = if in_use.partner?.id == id { in_use.lead.id } else { in_use.partner?.id }
  @lead = id
}

// The shoes that a dance is using.
pub data Cast { lead: Shoes, partner: Shoes? }

// Shoes can be thrown out while a dance is using them. Grandfather then stands in for the lead.
pub fn Dance.cast(self, rack: [Shoes]) -> Cast {
  claim if rack.any(shoes => shoes.id == @lead) {
    rack.has(result.lead) and result.lead.id == @lead
  } else {
    result.lead == grandfather
  }

  claim match result.partner {
    some(partner) => rack.has(partner) and partner.id == @partner and partner.id != result.lead.id
    none => @partner == result.lead.id or not rack.any(shoes => shoes.id == @partner)
  }

  lead = rack.first_where(shoes => shoes.id == @lead) else grandfather
  Cast { lead, partner: rack.first_where(shoes => shoes.id == @partner and shoes.id != lead.id) }
}

pub fn Cast.feel(self, share: Share) -> Feel {
  // With no partner it's just what the lead tapped, whatever the share.
  claim if @partner is none {
    every place, lean in result.leans { lean == lean_of(@lead, place) }
  }

  // Otherwise `share` percent of each lean is the partner's, and the rest the lead's, to a tick.
  claim if @partner is some(partner) {
    every place, lean in result.leans {
      mixed = lean_of(@lead, place) * (100 - share) + lean_of(partner, place) * share
      (lean * 100 - mixed).abs() < 100
    }
  }

  lead_feel = @lead.feel() else stiff
  partner = @partner else return lead_feel
  blend(lead_feel, partner.feel() else stiff, share)
}

// Shoes with too few good taps don't lean.
spec fn lean_of(shoes: Shoes, place: Int) -> Int {
  require 0 <= place < 8

  if read_take(shoes.tapped).feel is some(feel) { feel.leans[place] } else { 0 }
}

// How many milliseconds some ticks last. There are two steps to a beat.
pub fn ticks_to_ms(ticks: Int, tempo: Tempo) -> F64 {
  F64(ticks) * 30_000.0 / F64(ticks_per_step * tempo)
}
