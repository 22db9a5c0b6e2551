const swung = Feel { leans: [0, 400, 0, 400, 0, 400, 0, 400] }

test "a groove scales each lean by its strength" {
  expect Groove(swung, 0).leans == [0, 0, 0, 0, 0, 0, 0, 0]
  expect Groove(swung, 100).leans == [0, 400, 0, 400, 0, 400, 0, 400]
  expect Groove(swung, 150).moment(9) == 9600
}

test "exaggeration stops before a late step runs into the next" {
  groove = Groove(swung, 250)
  expect groove.strength == 212
  expect (groove.moment(1), groove.moment(2)) == (1848, 2000)
}

test "exaggeration stops before the end of a bar runs into the start of the next" {
  groove = Groove(Feel { leans: [-250, 0, 0, 0, 0, 0, 0, 250] }, 250)
  expect groove.strength == 170
  expect (groove.moment(7), groove.moment(8)) == (7425, 7575)
}
