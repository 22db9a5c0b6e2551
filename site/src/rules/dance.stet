// All the choices that make up a dance: the pattern, whose shoes it rides on, and how.
import json { Json }
import ./bar { ticks_per_step }
import ./family { grandfather }
import ./feel { Feel, Share, blend, stiff }
import ./groove { Strength }
import ./pattern { Pattern }
import ./presets { Preset }
import ./shoes { Shoes }

pub const slowest_tempo = 60
pub const fastest_tempo = 180

// In beats a minute.
pub type Tempo = Int where slowest_tempo <= it <= fastest_tempo

// `lead` and `partner` are the ids of shoes, and `share` is the partner's part in the blend.
pub data Dance {
  pattern: Pattern = Preset.soft_shoe.pattern(),
  tempo: Tempo = 120,
  lead: Text = grandfather.id,
  partner: Text? = none,
  share: Share = 50,
  strength: Strength = 100,
}

pub Dance is Json

// Choosing the partner's shoes makes the two change places.
pub fn Dance.wear(edit self, id: Str) {
  if @partner == id { @partner = @lead }
  @lead = id
}

// The shoes that a dance is using.
pub data Cast { lead: Shoes, partner: Shoes? }

// Shoes can be thrown out while a dance is using them. Grandfather then stands in for the lead.
pub fn Dance.cast(self, rack: [Shoes]) -> Cast {
  lead = rack.first_where(shoes => shoes.id == @lead) else grandfather
  Cast { lead, partner: rack.first_where(shoes => shoes.id == @partner and shoes.id != lead.id) }
}

pub fn Cast.feel(self, share: Share) -> Feel {
  lead_feel = @lead.feel() else stiff
  partner = @partner else return lead_feel
  blend(lead_feel, partner.feel() else stiff, share)
}

// How many milliseconds some ticks last. There are two steps to a beat.
pub fn ticks_to_ms(ticks: Int, tempo: Tempo) -> F64 {
  F64(ticks) * 30_000.0 / F64(ticks_per_step * tempo)
}
