// The rows of a curve between one kind's endings, in which only other kinds end.
//
// There may be as many kinds as rows, so a share has to pass each gap in one step.

must not panic

import ./curve { Curve, greenwood_term }

// How far survival falls over some rows, and what their Greenwood terms add up to.
pub data Gap { survival_lost: F64, greenwood_sum: F64 }

// Sums up the rows in `from..to`, given the curve's `greenwood_sums`.
pub fn Gap.new(curve: Curve, greenwood: [GreenwoodSum], from: Int, to: Int) -> Gap {
  proved require greenwood.size == curve.rows.size + 1
  proved require 0 <= from <= curve.rows.size and 0 <= to <= curve.rows.size

  Gap {
    survival_lost: curve.after_rows(from).value - curve.after_rows(to).value,
    greenwood_sum: greenwood[to].since(greenwood[from]),
  }
}

// A running sum of Greenwood terms. It keeps what rounding leaves out, so that the difference of
// two is right even if it's tiny beside them.
pub type GreenwoodSum { rounded: F64, rounding_error: F64 }

fn GreenwoodSum.since(self, earlier: GreenwoodSum) -> F64 {
  (@rounded - earlier.rounded) + (@rounding_error - earlier.rounding_error)
}

// Returns the sums over the curve's first 0, 1, 2 and more rows.
pub fn greenwood_sums(curve: Curve) -> List<GreenwoodSum> {
  claim result.size == curve.rows.size + 1

  var sum = GreenwoodSum { rounded: 0.0, rounding_error: 0.0 }
  var sums: List<GreenwoodSum> = [sum]
  for row in curve.rows {
    term = greenwood_term(row.counts)
    rounded = sum.rounded + term
    left_out = min(sum.rounded, term) - (rounded - max(sum.rounded, term))
    sum = GreenwoodSum { rounded, rounding_error: sum.rounding_error + left_out }
    sums.push(sum)
  }

  sums
}
