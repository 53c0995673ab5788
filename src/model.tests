// A slow and obvious version of the comparison, for the other tests.

import math

import ./items { Item }

// A plain log-rank test, which counts the items one by one and keeps the whole covariance matrix.
pub data Model { observed: List<Int>, expected: List<F64>, covariance: List<List<F64>> }

pub fn Model.new(lists: [List<Item>], kind: Str?) -> Model {
  zeros = List.filled(lists.size, 0.0)
  var observed = List.filled(lists.size, 0), expected = zeros
  var covariance = List.filled(lists.size, zeros)
  last_exit = lists.flat_map(items => items.map(item => item.exit)).max() else 0
  for time in 0..=last_exit {
    at_risk = lists.map(items => F64(items.count(item => item.is_at_risk(time))))
    endings = lists.map(items => items.count(item => {
      item.exit == time and item.outcome is :ended(own) and own == (kind else own)
    }))

    n = math.sum(at_risk)
    d = F64(endings.sum())
    if d == 0.0 { continue }

    for i in 0..lists.size {
      observed[i] += endings[i]
      expected[i] += d * at_risk[i] / n
      if n == d { continue }

      for j in 0..lists.size {
        same = if i == j { 1.0 } else { 0.0 }
        covariance[i][j] += at_risk[i] / n * (same - at_risk[j] / n) * d * (n - d) / (n - 1.0)
      }
    }
  }

  Model { observed, expected, covariance }
}

// Adds another stratum of the same groups.
pub fn Model.add(edit self, other: Model) {
  for i in 0..@observed.size {
    @observed[i] += other.observed[i]
    @expected[i] += other.expected[i]
    for j in 0..@observed.size { @covariance[i][j] += other.covariance[i][j] }
  }
}

// Returns the statistic and the matrix's rank. It builds a basis that's orthonormal under the
// covariance, by Gram-Schmidt, and adds up the squares of the excess endings along it.
pub fn Model.statistic(self) -> (F64, Int) {
  size = @observed.size
  var basis = List<List<F64>>()
  for group in 0..size {
    var direction = List.filled_by(size, i => if i == group { 1.0 } else { 0.0 })
    for unit in basis {
      overlap = @covariance_of(direction, unit)
      for i in 0..size { direction[i] -= overlap * unit[i] }
    }

    variance = @covariance_of(direction, direction)
    if variance > 1e-9 { basis.push(direction.map(x => x / variance.sqrt())) }
  }

  excess = List.filled_by(size, i => F64(@observed[i]) - @expected[i])
  (math.sum_of(basis, unit => math.dot(unit, excess).powi(2)), basis.size)
}

fn Model.covariance_of(self, a: [F64], b: [F64]) -> F64 {
  math.dot(a, @covariance.map(row => math.dot(row, b)))
}
