pub fn mean(numbers: [Int]) -> Int? {
  if numbers.is_empty() { return none }
  numbers.sum() / numbers.size
}

// If there are two numbers in the middle, this is halfway between them.
pub fn median(numbers: [Int]) -> Int? {
  claim result == middle(numbers)

  if numbers.is_empty() { return none }
  ordered = numbers.sorted()
  (ordered[(ordered.size - 1) / 2] + ordered[ordered.size / 2]) / 2
}

pub spec fn middle(numbers: [Int]) -> Int? {
  if numbers.is_empty() { return none }
  ordered = numbers.sorted()
  half = numbers.size / 2
  if numbers.size % 2 == 1 { ordered[half] } else { (ordered[half - 1] + ordered[half]) / 2 }
}

expect mean([]) is none and median([]) is none
expect mean([10, 20, 90]) == 40
expect median([90, 10, 20]) == 20
expect median([90, 10, 30, 20]) == 25
