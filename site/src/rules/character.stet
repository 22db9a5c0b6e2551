// Says in a few words what's most noticeable about a feel.
import ./bar { count_name, steps_per_bar }
import ./feel { Feel }

// A lean of fewer ticks than this is hard to hear.
const faint = 60

pub fn character_of(feel: Feel) -> Text {
  swing = mean_lean(feel, [1, 3, 5, 7]) - mean_lean(feel, [0, 2, 4, 6])
  drag = mean_lean(feel, [2, 6]) - mean_lean(feel, [0, 4])
  if max(swing.abs(), drag.abs()) < faint { return largest_lean(feel) }
  if drag.abs() > swing.abs() {
    return if drag > 0 { "Drags 2 and 4" } else { "Hurries 2 and 4" }
  }

  if swing < 0 { return "Snatches each &" }
  if swing < 200 { "A gentle lilt" } else if swing < 430 { "An easy swing" } else { "A hard skip" }
}

fn mean_lean(feel: Feel, places: [Int]) -> Int {
  places.sum(place => Int(feel.leans[place])) / places.size
}

fn largest_lean(feel: Feel) -> Text {
  place = feel.leans.find_max_by(lean => lean.abs()) else panic("a feel has {steps_per_bar} leans")
  lean = feel.leans[place]
  if lean.abs() < 2 * faint { return "Steady as a clock" }
  if lean > 0 { "Late on {count_name(place)}" } else { "Early on {count_name(place)}" }
}

test "a feel is named for its strongest habit" {
  expect character_of(Feel { leans: [0, 20, -30, 10, 0, 50, 0, 0] }) == "Steady as a clock"
  expect character_of(Feel { leans: [0, 100, 0, 100, 0, 100, 0, 100] }) == "A gentle lilt"
  expect character_of(Feel { leans: [0, 500, 90, 500, 0, 500, 90, 500] }) == "A hard skip"
  expect character_of(Feel { leans: [50, 0, -50, 0, 50, 0, -50, 0] }) == "Hurries 2 and 4"
  expect character_of(Feel { leans: [0, 0, 0, -200, 0, 0, 0, 0] }) == "Early on the & of 2"
  expect character_of(Feel { leans: [130, 0, 30, 0, 0, 0, 0, 0] }) == "Late on beat 1"
}
