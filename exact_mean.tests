const largest = F64.max_value()
const smallest = 5e-324

fn mean(numbers: [F64]) -> F64 {
  var total = ExactMean.of(numbers[0])
  for number in numbers[1..] { total.merge(ExactMean.of(number)) }
  total.rounded()
}

test "a mean doesn't drift, overflow or lose a small number" {
  expect mean([0.25, 0.75]) == 0.5
  expect mean([0.0, -3.0]) == -1.5
  expect mean([0.1, 0.1, 0.1]) == 0.1  // In floats, this comes to 0.10000000000000002.
  expect mean([largest, largest, largest]) == largest
  expect mean([largest, -largest]) == 0.0
  expect mean([1e300, 3e-300, -1e300]) == 3e-300 / 3.0
  expect mean([smallest, smallest, 0.0]) == smallest
}

test "a mean that's halfway between two floats goes to the even one" {
  expect mean([smallest, 0.0]) == 0.0
  expect mean([smallest, 2.0 * smallest]) == 2.0 * smallest
}

test "the smallest of numbers can decide which way a mean is rounded" {
  expect mean([2.0, 2.0, 2.0 * F64.epsilon(), 0.0]) == 1.0
  expect mean([2.0, 2.0, 2.0 * F64.epsilon(), smallest]) == 1.0 + F64.epsilon()
}

test "the mean of one number, however often it's repeated, is that number" (
  number: Finite,
  more: u8,
) {
  expect mean(List.filled(1 + Int(more), F64(number))) == number
}

test "the order of the numbers makes no difference" (first: Finite, rest: List<Finite>) {
  numbers = [F64(first)] + rest.map(number => F64(number))
  expect mean(numbers) == mean(numbers.sorted())
}

test "it agrees with a float division where the sum is exact" (first: i32, rest: List<i32>) {
  numbers = ([first] + rest).map(number => F64(number))
  expect mean(numbers) == numbers.sum() / F64(numbers.size)
}
