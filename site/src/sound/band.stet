// What the band plays. The pattern says when each voice plays, and this eight-bar tune says which
// note it plays then.
import ../rules/bar { bar_of, place_of }
import ../rules/pattern { Pattern, Voice }
import ./synth { Pitch, Sound }

pub const bars_per_tune = 8

// A bar has a note of the melody for each step, and a bass note for each beat.
data Bar { melody: [Pitch; 8], chord: [Pitch; 3], bass: [Pitch; 4] }

// The chords are C, A minor, D minor 7, G7, C, C7, F6 and G7.
const tune: [Bar; bars_per_tune] = [
  Bar { melody: [76, 79, 81, 79, 76, 79, 84, 83], chord: [55, 60, 64], bass: [48, 43, 48, 47] },
  Bar { melody: [81, 76, 72, 76, 81, 79, 76, 72], chord: [57, 60, 64], bass: [45, 48, 52, 45] },
  Bar { melody: [74, 77, 81, 77, 74, 77, 84, 81], chord: [57, 60, 65], bass: [50, 48, 45, 41] },
  Bar { melody: [83, 81, 79, 77, 74, 77, 79, 74], chord: [55, 59, 65], bass: [43, 45, 47, 43] },
  Bar { melody: [76, 79, 81, 79, 76, 79, 84, 86], chord: [55, 60, 64], bass: [48, 52, 55, 52] },
  Bar { melody: [88, 86, 84, 82, 79, 82, 84, 79], chord: [55, 58, 64], bass: [48, 46, 43, 40] },
  Bar { melody: [81, 84, 86, 84, 81, 77, 74, 77], chord: [57, 62, 65], bass: [41, 45, 48, 45] },
  Bar { melody: [79, 83, 86, 83, 79, 77, 74, 71], chord: [55, 59, 65], bass: [43, 50, 43, 47] },
]

pub fn sounds_on(step: Int, pattern: Pattern) -> List<Sound> {
  pattern.voices_on(step).map(voice => sound_of(voice, step))
}

fn sound_of(voice: Voice, step: Int) -> Sound {
  bar = tune[bar_of(step).floor_mod(bars_per_tune)]
  match voice {
    :bell => :bell(bar.melody[place_of(step)])
    :piano => :piano(bar.chord[0], bar.chord[1], bar.chord[2])
    :bass => :bass(bar.bass[place_of(step) / 2])
    :cymbal => :cymbal
    :brush => :brush
    :stomp => :stomp
  }
}
