// The little dancer's pattern: two bars of steps, on which each voice of the band may have a note.
// It has no timing of its own, so no edit to it can lose a borrowed feel.
import ./bar { steps_per_bar }

pub const bars_per_pattern = 2
pub const pattern_steps = bars_per_pattern * steps_per_bar

pub type Column = Int where 0 <= it < pattern_steps

pub fn column_of(step: Int) -> Column { step.floor_mod(pattern_steps) }

pub table Voice | label: Str {
  bell          | "Bell"
  piano         | "Piano"
  bass          | "Bass"
  cymbal        | "Cymbal"
  brush         | "Brush"
  stomp         | "Stomp"
}

const voice_count = Voice.all.size

// Each voice has a row, with a bit for each column.
pub data Pattern { rows: List<u16> } where rows.size == voice_count

pub const silence = Pattern { rows: [0, 0, 0, 0, 0, 0] }

pub fn Pattern.has(self, voice: Voice, column: Column) -> Bool {
  (@rows[Int(voice)] >> column) & 1 == 1
}

pub fn Pattern.toggle(edit self, voice: Voice, column: Column) {
  claim every other: Voice {
    every at: Column {
      (@has(other, at) != (old self).has(other, at)) == (other == voice and at == column)
    }
  }

  @rows[Int(voice)] ^= u16(1) << column
}

// The voices that play on a step. The pattern goes round and round.
pub fn Pattern.voices_on(self, step: Int) -> List<Voice> {
  Voice.all.filter(voice => @has(voice, column_of(step)))
}
