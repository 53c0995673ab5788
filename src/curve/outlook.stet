// How long an item has left, once it has outlasted some age.

part of curve

// Returns the curve for an item that's known to have outlasted an age, with times that count on
// from that age. It's none if the age is negative, or no item was watched beyond it.
pub fn Curve.outlook(self, age: Int) -> Curve? {
  claim (result is not none) == (age >= 0 and @rows.any(row => row.counts.time > age))
  claim if result is some(outlook) {
    outlook.confidence == @confidence and outlook.rows.map(row => row.counts) == @counts_after(age)
  }

  last = try @rows.last()
  if not (0 <= age < last.counts.time) { return none }

  // This starts again from the counts. Dividing by survival at the age wouldn't work where that's 0
  // or too small for a float, and would let rounding decide the median.
  Curve.of_counts(@counts_after(age), @confidence)
}

// Returns the counts after an age, with times that count on from it.
fn Curve.counts_after(self, age: Int) -> List<Counts> {
  proved require age >= 0

  spec past = @rows.size - result.size

  claim past >= 0 and every i, row in @rows { (i < past) == (row.counts.time <= age) }
  claim every i, counts in result {
    counts == Counts { ..@rows[past + i].counts, time: @rows[past + i].counts.time - age }
  }

  later = @rows[@rows.partition_point(row => row.counts.time <= age)..]
  later.map(row => Counts { ..row.counts, time: row.counts.time - age })
}
