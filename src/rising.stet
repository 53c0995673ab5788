// The order that times and positions are kept in.

// Whether each number is greater than all those before it, so that none repeats.
pub spec fn is_rising(numbers: [Int]) -> Bool {
  every j in 0..numbers.size {
    every i in 0..j { numbers[i] < numbers[j] }
  }
}
