import ./sample_builders { ended, halving, withdrawn }
import ./sample_generators { Sketch, horizon, items_of }

test "each ending takes its part of what was left" {
  shares = cumulative_shares([
    ended(1, "wore out"),
    withdrawn(2),
    withdrawn(2),
    withdrawn(2),
    ended(3, "broke"),
    ended(3, "wore out"),
    ended(4, "broke"),
    withdrawn(5),
  ])

  expect shares.keys() == ["broke", "wore out"]
  expect shares["broke"].rows.map(row => (row.time, row.at_risk, row.ended, row.share.value))
    == [(3, 4, 1, 7.0 / 32.0), (4, 2, 1, 14.0 / 32.0)]

  expect [0, 1, 3, 5].map(time => shares["wore out"].at(time)?.value)
    == [0.0, 4.0 / 32.0, 11.0 / 32.0, 11.0 / 32.0]
  expect shares["wore out"].at(6) is none
}

test "with no endings there are no shares" {
  expect cumulative_shares([]).is_empty() and cumulative_shares([withdrawn(3)]).is_empty()
}

test "the only kind of ending comes to exactly 1 when nothing is left" {
  for size in 1..60 {
    shares = cumulative_shares(List.filled_by(size, i => ended(i)))
    expect shares["broke"].at(999) == Estimate { value: 1.0, standard_error: 0.0 }
  }
}

test "the only kind of ending has the curve's standard errors" {
  items = [ended(1), withdrawn(2), ended(3), ended(4), withdrawn(5)]
  expect cumulative_shares(items)["broke"].at(4) is some(share)
    and Curve(items).at(4) is some(survival)
    and share.standard_error.is_near(survival.standard_error, 1e-15)
}

test "with no withdrawals or late entries, a share is a plain proportion" (
  fates: List<(u8, Bool)>,
) {
  items = fates.map(((exit, broke)) => ended(exit, if broke { "broke" } else { "lost" }))
  for kind, curve in cumulative_shares(items) {
    for row in curve.rows {
      share = F64(items.count(item => item.exit <= row.time and item.outcome == :ended(kind)))
        / F64(items.size)
      expect row.share.value.is_near(share, 1e-12)
      expect row.share.standard_error.is_near(
        (share * (1.0 - share) / F64(items.size)).sqrt(),
        1e-12,
      )
    }
  }
}

test "the shares and survival add up to 1" (sketches: List<Sketch>, confidence: Confidence) {
  items = items_of(sketches)
  shares = cumulative_shares(items, confidence)
  expect cumulative_shares(items.reversed(), confidence).entry_list() == shares.entry_list()

  for time in -1..horizon {
    survival = Curve(items).at(time) else {
      expect shares.all((_, curve) => curve.at(time) is none)
      continue
    }

    var total = survival.value
    for _, curve in shares {
      share = curve.at(time) else panic("a share is known for as long as survival is")
      total += share.value
      if share.band is some(band) { expect 0.0 <= band.low <= share.value <= band.high <= 1.0 }
    }

    expect total.is_near(1.0, 1e-12)
  }
}

// Returns a share and its variance by the sums in Marubini and Valsecchi's textbook.
fn textbook_share(items: [Item], kind: Str, until: Int) -> (F64, F64) {
  var steps = List<(F64, F64, F64, F64, F64)>(), survival = 1.0, total = 0.0
  for time in 0..=until {
    n = F64(items.count(item => item.is_at_risk(time)))
    all = F64(items.count(item => item.exit == time and item.outcome is :ended(_)))
    own = F64(items.count(item => item.exit == time and item.outcome == :ended(kind)))
    if all == 0.0 { continue }

    total += survival * own / n
    steps.push((n, all, own, survival, total))
    survival *= 1.0 - all / n
  }

  var variance = 0.0
  for (n, all, own, before, share) in steps {
    if n > all { variance += (total - share).powi(2) * all / (n * (n - all)) }
    variance += before * before * own * (n - own) / n.powi(3)
    variance -= 2.0 * (total - share) * before * own / (n * n)
  }

  (total, variance)
}

test "shares and their variances match the textbook's sums" (sketches: List<Sketch>) {
  items = items_of(sketches)
  for kind, curve in cumulative_shares(items) {
    expect curve.rows.sum(row => row.ended) == items.count(item => item.outcome == :ended(kind))
    for row in curve.rows {
      (share, variance) = textbook_share(items, kind, row.time)
      expect row.share.value.is_near(share, 1e-12)
      expect row.share.standard_error.powi(2).is_near(variance, 1e-12)
    }
  }
}

test "a variance that's too small for a float still gives a standard error" {
  // Survival is halved until its square is among the very smallest floats.
  for steps in 530..550 {
    var items = halving(steps)
    items.push(Item(steps, steps + 1, :ended("lost")))
    for later in 2..=7 { items.push(Item(steps, steps + later, :ended("broke"))) }

    rows = cumulative_shares(items)["broke"].rows
    expect rows.last_items(6).all(row => 0.0 <= row.share.standard_error < 1e-150)
  }
}

test "kinds come in the order of their names" (sketches: List<Sketch>) {
  expect cumulative_shares(items_of(sketches)).keys().is_sorted()
}
