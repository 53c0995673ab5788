// Why a curve is flat wherever nothing ends.

part of curve

proof fn is_flat_between(curve: Curve, earlier: Int, later: Int) {
  require earlier <= later
  require every row in curve.rows {
    row.counts.ended == 0 or not (earlier < row.counts.time <= later)
  }

  spec from = curve.rows.partition_point(row => row.counts.time <= earlier)
  spec to = curve.rows.partition_point(row => row.counts.time <= later)

  claim survival_before(curve.rows, to) == survival_before(curve.rows, from)

  is_flat_without_endings(curve, from, to)
}

proof fn is_flat_without_endings(curve: Curve, from: Int, to: Int) {
  require 0 <= from <= to <= curve.rows.size
  require every i in from..to { curve.rows[i].counts.ended == 0 }
  decreases to - from

  claim survival_before(curve.rows, to) == survival_before(curve.rows, from)

  if from < to { is_flat_without_endings(curve, from, to - 1) }
}
