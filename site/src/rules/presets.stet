// Patterns to start from.
import ./pattern { Pattern, Voice, pattern_steps, silence }

pub table Preset | label: Str {
  soft_shoe      | "Soft shoe"
  boogie         | "Boogie"
  music_box      | "Music box"
  march          | "March"
}

pub fn Preset.pattern(self) -> Pattern {
  match self {
    :soft_shoe => drawn([
      "xx.xxx.x xxxx.x..",
      "..x...x. ..x..x..",
      "x.x.x.x. x.x.x.xx",
      "x.xxx.xx x.xxx.xx",
      "..x...x. ..x...xx",
      "x...x... x..xx...",
    ])
    :boogie => drawn([
      "........ .x.xx.x.",
      ".x.x.x.x .x.x.x.x",
      "xxxxxxxx xxxxxxxx",
      "xxxxxxxx xxxxxxxx",
      "..x...x. ..x..xxx",
      "x..xx... x..xx...",
    ])
    :music_box => drawn([
      "xxxxxxxx xxxxxxx.",
      "..x..... ..x...x.",
      "x....x.. x..xx...",
      "........ ........",
      "........ ........",
      "........ ........",
    ])
    :march => drawn([
      "x.xxx.x. xxxxx...",
      "..x...x. ..x...x.",
      "x...x... x...x.x.",
      "x....... ........",
      "x.xxx.xx xxxxx.x.",
      "x.x.x.x. x.x.x.x.",
    ])
  }
}

// Reads a line for each voice, with an "x" for a note and a space between the bars.
fn drawn(lines: [Str]) -> Pattern {
  var pattern = silence
  for row, voice in Voice.all {
    marks = lines[row].replace(" ", "")
    for column in 0..pattern_steps {
      if marks[column] == 'x' { pattern.toggle(voice, column) }
    }
  }

  pattern
}

test "a preset has the notes that it's drawn with, each time round" {
  pattern = Preset.soft_shoe.pattern()
  expect pattern.voices_on(0) == [:bell, :bass, :cymbal, :stomp]
  expect pattern.voices_on(15) == [:bass, :cymbal, :brush]
  expect pattern.voices_on(17) == [:bell]
}

test "no two presets are alike" (one: Preset, other: Preset) {
  expect (one.pattern() == other.pattern()) == (one == other)
}
