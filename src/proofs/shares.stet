// Why a share's times and counts are right.

part of shares

// Whether the times are those of the items' endings of one kind, in any order.
spec fn are_ending_times(times: [Int], items: [Item], kind: Str) -> Bool {
  is_permutation(times, items.filter(item => ends_as(item, kind)).map(item => item.exit))
}

spec fn has_row(curve: Curve, time: Int) -> Bool {
  any row in curve.rows { row.counts.time == time and row.counts.at_risk > 0 }
}

spec fn has_at_risk(curve: Curve, share_row: ShareRow) -> Bool {
  any row in curve.rows {
    row.counts.time == share_row.time and row.counts.at_risk == share_row.at_risk
  }
}

// Whether there's a row for each of the times, with its number of repeats and the curve's number at
// risk.
spec fn tallies(rows: [ShareRow], times: [Int], curve: Curve) -> Bool {
  (every row in rows {
    row.ended > 0 and row.ended == times.count(time => time == row.time) and has_at_risk(curve, row)
  })
    and every time in times {
      any row in rows { row.time == time }
    }
}

proof fn runs_of_sorted(times: [Int]) {
  require every j in 0..times.size {
    every i in 0..j { times[i] <= times[j] }
  }

  decreases times.size

  spec runs = times.chunks_by(time => time)

  claim every run in runs {
    times.has(run[0]) and run.size == times.count(time => time == run[0])
  }

  claim every time in times {
    any run in runs { run[0] == time }
  }

  claim every j in 0..runs.size {
    every i in 0..j { runs[i][0] < runs[j][0] }
  }

  if not times.is_empty() {
    spec end = runs[0].size
    prove runs == [times[..end]] + times[end..].chunks_by(time => time)
    prove every i in 0..times.size { (times[i] == times[0]) == (i < end) }
    prove every time in times[end..] { time > times[0] }
    prove times.count(time => time == times[0]) == end
    runs_of_sorted(times[end..])
  }
}

proof fn are_in_curve(times: [Int], items: [Item], kind: Str, curve: Curve) {
  require are_ending_times(times, items, kind)
  require every item in items { has_row(curve, item.exit) }

  claim every time in times { has_row(curve, time) }
}

proof fn counts_are_true(shares: ShareCurve, times: [Int], items: [Item], kind: Str, curve: Curve) {
  require are_ending_times(times, items, kind), tallies(shares.rows, times, curve)
  require every row in curve.rows { row.counts.is_true_of(items) }

  claim shares.is_true_of(items, kind)
}
