// Averages are rounded to the nearest whole number, and a half goes up. Rounding toward zero would
// make them depend on where zero is, and for a take that's its pulse, which rejected taps can move.

pub fn mean(numbers: [Int]) -> Int? {
  claim result == average(numbers)

  if numbers.is_empty() { return none }
  (numbers.sum() + numbers.size / 2).floor_div(numbers.size)
}

// If there are two numbers in the middle, this is halfway between them.
pub fn median(numbers: [Int]) -> Int? {
  claim result == middle(numbers)

  if numbers.is_empty() { return none }
  ordered = numbers.sorted()
  (ordered[(ordered.size - 1) / 2] + ordered[ordered.size / 2] + 1).floor_div(2)
}

// These two are for claims.
pub spec fn average(numbers: [Int]) -> Int? {
  if numbers.is_empty() { return none }
  (2 * numbers.sum() + numbers.size).floor_div(2 * numbers.size)
}

pub spec fn middle(numbers: [Int]) -> Int? {
  if numbers.is_empty() { return none }
  ordered = numbers.sorted()
  half = numbers.size / 2
  if numbers.size % 2 == 1 { ordered[half] } else { average([ordered[half - 1], ordered[half]]) }
}

expect mean([]) is none and median([]) is none
expect mean([10, 20, 90]) == 40
expect median([90, 10, 20]) == 20
expect median([90, 10, 30, 20]) == 25
expect (mean([0, 0, 1]), mean([0, 1]), mean([0, -1]), mean([0, -1, -1])) == (0, 1, 0, -1)
expect (median([0, 1]), median([0, -1])) == (1, 0)
