// The counts are few, so that they often stay the same from one time to the next.
type Few = Int where 0 <= it <= 2

// The weights are whole numbers, so neither side rounds.
test "each link is the plain sum over all the times" (times: List<([Few; 4], u8)>) {
  var sums = LinkSums(4)
  for (at_risk, weight) in times { sums.add(at_risk.map(count => Int(count)), F64(weight)) }

  expect sums.finish() == List.filled_by(4, i => List.filled_by(i, j => {
    F64(times.sum(((at_risk, weight)) => Int(weight) * at_risk[i] * at_risk[j]))
  }))
}

test "a small link isn't lost after a large weight" {
  var sums = LinkSums(3)
  sums.add([1, 1, 0], 1e9)
  sums.add([1, 1, 1], 1e-18)
  expect sums.finish()[2] == [1e-18, 1e-18]
}
