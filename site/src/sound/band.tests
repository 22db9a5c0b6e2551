import ../rules/presets { Preset }

test "the pattern comes round every two bars, and the tune every eight" {
  pattern = Preset.soft_shoe.pattern()
  expect sounds_on(0, pattern) == [:bell(76), :bass(48), :cymbal, :stomp]
  expect sounds_on(16, pattern) == [:bell(74), :bass(50), :cymbal, :stomp]
  expect sounds_on(26, pattern) == [:bell(79), :piano(55, 59, 65), :bass(45), :cymbal, :brush]
  expect sounds_on(64, pattern) == sounds_on(0, pattern)
}
