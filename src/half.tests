// Returns rows whose survival is the product of the fractions.
fn rows_of(fractions: [(Int, Int)]) -> List<Counts> {
  List.filled_by(fractions.size, time => {
    (survivors, at_risk) = fractions[time]
    Counts { time, at_risk, ended: at_risk - survivors, withdrawn: 0, entered_late: 0 }
  })
}

// The counts are few, so that factors often repeat and cancel.
type Few = Int where 0 <= it <= 4

test "the exact fraction is the plain product of the rows" (steps: List<(Few, Few)>) {
  fractions = steps.map(((survivors, ended)) => (survivors + 1, survivors + 1 + ended))

  var above = Nat.from_u64(1), below = Nat.from_u64(1)
  for (survivors, at_risk) in fractions {
    above = above.mul(Nat.from_u64(u64(survivors)))
    below = below.mul(Nat.from_u64(u64(at_risk)))
  }

  (numerator, denominator) = exact_survival(rows_of(fractions))
  expect not denominator.is_zero() and numerator.mul(below) == denominator.mul(above)
}

test "a row where nobody is at risk changes nothing" {
  expect on_true_side_of_half(just_over_half, rows_of([(0, 0), (2, 3), (0, 0), (3, 4)])) == 0.5
}

test "the worst rounding that the rows allow is corrected, and by as little as it can be" {
  // These make 1/2. `under` and `over` miss it by less than 1e-15.
  halving = List.filled_by(100, i => (100 + i, 101 + i))
  n = 10_000_000_000_000_000
  exact = rows_of(halving)
  under = rows_of(halving + [(n - 1, n)])
  over = rows_of(halving[1..] + [(100 * n / 101 + 1, n)])

  drift = 50.0 * F64.epsilon()
  expect on_true_side_of_half(0.5 + each(drift, -drift), exact) == 0.5
  expect on_true_side_of_half(0.5 + drift, under) == 0.5
  expect on_true_side_of_half(0.5 - drift, under) == 0.5 - drift
  expect on_true_side_of_half(0.5 - drift, over) == 0.5000000000000001
  expect on_true_side_of_half(0.5 + drift, over) == 0.5 + drift
}

test "with small counts, the quick order is right, and gives up only at one half" (
  steps: List<(Few, Few)>,
) {
  rows = rows_of(steps.map(((survivors, ended)) => (survivors + 1, survivors + 1 + ended)))
  (numerator, denominator) = exact_survival(rows)
  expect (quick_order(rows) else 0) == numerator.shl(1).compare(denominator)
}

test "the quick order's own rounding never decides" {
  halving = List.filled_by(1000, i => (1000 + i, 1001 + i))
  expect quick_order(rows_of(halving)) is none

  // These miss one half by about 1e-32, since n·n is 1 more than (n-1)·(n+1).
  n = 10_000_000_000_000_000
  over = rows_of([(n, n + 1), (n, 2 * (n - 1))])
  under = rows_of([(n - 1, n), (n + 1, 2 * n)])
  expect quick_order(over) is none and quick_order(under) is none
  expect on_true_side_of_half(0.5, over) == just_over_half
  expect on_true_side_of_half(just_over_half, under) == 0.5
  expect on_true_side_of_half(0.5 - F64.epsilon(), under) == 0.5 - F64.epsilon()
}
