// Averages are rounded to the nearest whole number, and a half goes up. Rounding toward zero would
// make them depend on where zero is, and for a take that's its pulse, which rejected taps can move.

pub fn mean(numbers: [Int]) -> Int? {
  claim result == average(numbers)

  if numbers.is_empty() { return none }
  (numbers.sum() + numbers.size / 2).floor_div(numbers.size)
}

// If there are two numbers in the middle, this is halfway between them.
pub fn median(numbers: [Int]) -> Int? {
  claim result == middle(numbers)

  if numbers.is_empty() { return none }
  ordered = numbers.sorted()
  prove ordered == in_order(numbers)
  (ordered[(ordered.size - 1) / 2] + ordered[ordered.size / 2] + 1).floor_div(2)
}

// These two are for claims.
pub spec fn average(numbers: [Int]) -> Int? {
  if numbers.is_empty() { return none }
  (2 * numbers.sum() + numbers.size).floor_div(2 * numbers.size)
}

pub spec fn middle(numbers: [Int]) -> Int? {
  if numbers.is_empty() { return none }
  ordered = in_order(numbers)
  half = numbers.size / 2
  if numbers.size % 2 == 1 { ordered[half] } else { average([ordered[half - 1], ordered[half]]) }
}

spec fn in_order(numbers: [Int]) -> [Int] {
  claim result.size == numbers.size and is_permutation(result, numbers) and is_rising(result)

  last = numbers.last() else return []
  inserted(in_order(numbers[..numbers.size - 1]), last)
}

spec fn inserted(ordered: [Int], number: Int) -> [Int] {
  claim result.size == ordered.size + 1 and is_permutation(result, ordered + [number])
  claim if is_rising(ordered) { is_rising(result) }
  claim result[ordered.size] == max(number, ordered.last() else number)

  last = ordered.last() else return [number]
  if last <= number {
    ordered + [number]
  } else {
    inserted(ordered[..ordered.size - 1], number) + [last]
  }
}

spec fn is_rising(numbers: [Int]) -> Bool {
  every i in 1..numbers.size { numbers[i - 1] <= numbers[i] }
}

// The rest proves that if every number moves by the same amount, so do their averages.
pub spec fn is_moved(moved: [Int], numbers: [Int], shift: Int) -> Bool {
  moved.size == numbers.size and every i in 0..numbers.size { moved[i] == numbers[i] + shift }
}

pub proof fn average_moves(numbers: [Int], moved: [Int], shift: Int) {
  require is_moved(moved, numbers, shift)

  claim if average(numbers) is some(before) { average(moved) == before + shift }

  prove moved.sum() == numbers.sum() + numbers.size * shift
}

pub proof fn middle_moves(numbers: [Int], moved: [Int], shift: Int) {
  require is_moved(moved, numbers, shift)

  claim if middle(numbers) is some(before) { middle(moved) == before + shift }

  order_moves(numbers, moved, shift)
}

proof fn order_moves(numbers: [Int], moved: [Int], shift: Int) {
  require is_moved(moved, numbers, shift)

  claim is_moved(in_order(moved), in_order(numbers), shift)

  if numbers.size > 0 {
    last = numbers.size - 1
    order_moves(numbers[..last], moved[..last], shift)
    insertion_moves(in_order(numbers[..last]), in_order(moved[..last]), numbers[last], shift)
  }
}

proof fn insertion_moves(numbers: [Int], moved: [Int], number: Int, shift: Int) {
  require is_moved(moved, numbers, shift)

  claim is_moved(inserted(moved, number + shift), inserted(numbers, number), shift)

  if numbers.size > 0 {
    insertion_moves(numbers[..numbers.size - 1], moved[..numbers.size - 1], number, shift)
  }
}

expect mean([]) is none and median([]) is none
expect mean([10, 20, 90]) == 40
expect median([90, 10, 20]) == 20
expect median([90, 10, 30, 20]) == 25
expect (mean([0, 0, 1]), mean([0, 1]), mean([0, -1]), mean([0, -1, -1])) == (0, 1, 0, -1)
expect (median([0, 1]), median([0, -1])) == (1, 0)
