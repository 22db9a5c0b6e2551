import ./reading { read_take }

test "each of the family leans in their own way, and has a tap or two that's rejected" {
  readings = family.map(shoes => read_take(shoes.tapped))
  expect readings.map(it => it.delay) == [40, -15, 65]
  expect readings.map(it => it.verdicts.filter_map(verdict => verdict.rejection))
    == [[:too_soon, :double, :stumble], [:stumble, :too_late], [:stumble, :double]]
  expect readings.filter_map(it => it.feel?.leans) == [
    [0, 320, 0, 360, -3, 320, 0, 370],
    [0, -140, 13, -240, 0, -140, 0, -260],
    [-120, 23, 120, 190, -120, 20, 120, 240],
  ]
}
