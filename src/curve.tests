import big { Nat }

import ./sample_builders { ended, stepping_by, withdrawn }
import ./sample_cases { treated, untreated }
import ./sample_generators { Sketch, horizon, items_of }

test "the leukemia trial gives the published curve and standard errors" {
  published = [
    (6, 21, 0.857, 0.0764),
    (7, 17, 0.807, 0.0869),
    (10, 15, 0.753, 0.0963),
    (13, 12, 0.690, 0.1068),
    (16, 11, 0.627, 0.1141),
    (22, 7, 0.538, 0.1282),
    (23, 6, 0.448, 0.1346),
  ]

  drops = Curve(treated()).rows.filter(row => row.counts.ended > 0)
  expect drops.size == published.size
  for i, (time, at_risk, survival, standard_error) in published {
    expect drops[i].counts.time == time and drops[i].counts.at_risk == at_risk
    expect drops[i].survival.value.is_near(survival, 0.0005)
    expect drops[i].survival.standard_error.is_near(standard_error, 0.00005)
  }
}

test "a late item doesn't soften the endings before its entry" {
  curve = Curve([ended(2), withdrawn(9), Item(4, 6, :ended("broke"))])
  expect [1, 2, 5, 6, 9].map(time => curve.at(time)?.value) == [1.0, 0.5, 0.5, 0.25, 0.25]
}

test "nothing is known beyond the last exit, unless nothing was left" {
  expect Curve([ended(2), withdrawn(9)]).at(10) is none
  expect Curve([]).at(0) is none
  expect Curve([withdrawn(2), ended(9)]).at(10)?.value == 0.0
}

test "a curve that has reached 0 stays there when more items enter" {
  curve = Curve([ended(1), Item(3, 5, :ended("broke")), Item(3, 8, :withdrawn)])
  expect curve.rows.all(row => row.survival.value == 0.0 and row.survival.standard_error == 0.0)
}

test "with no withdrawals or late entries, survival is the share still going" (exits: List<u8>) {
  curve = Curve(exits.map(exit => ended(exit)))
  for row in curve.rows {
    share = F64(exits.count(exit => exit > row.counts.time)) / F64(exits.size)
    expect row.survival.value.is_near(share, 1e-12)
    expect row.survival.standard_error.is_near(
      (share * (1.0 - share) / F64(exits.size)).sqrt(),
      1e-12,
    )
  }
}

test "survival is the product of the shares that outlast each moment" (sketches: List<Sketch>) {
  items = items_of(sketches)
  curve = Curve(items)
  expect Curve(items.reversed()).rows == curve.rows

  var product = 1.0
  for time in -1..horizon {
    at_risk = items.filter(item => item.is_at_risk(time))
    endings = at_risk.count(item => item.exit == time and item.outcome is :ended(_))
    if endings > 0 { product *= 1.0 - F64(endings) / F64(at_risk.size) }

    if product == 0.0 or items.any(item => item.exit >= time) {
      expect curve.at(time) is some(survival) and survival.value.is_near(product, 1e-12)
    } else {
      expect curve.at(time) is none
    }
  }
}

test "the leukemia trial gives the published medians" {
  expect Curve(treated()).median() == :reached(23)
  expect Curve(untreated()).median() == :reached(8)
}

test "the median isn't reached if the curve never falls to one half" {
  expect Curve([ended(1), withdrawn(2), withdrawn(3)]).median() == :not_reached
  expect "{Curve([]).median()}" == "not reached"
}

test "a curve that stops at exactly one half has reached its median" {
  for half in 1..200 {
    curve =
      Curve(List.filled_by(2 * half, i => if i < half { ended(i + 1) } else { withdrawn(999) }))
    expect curve.median() == :reached(half)
    expect curve.at(999)?.value == 0.5
  }
}

test "a curve that misses one half by less than a float can show is on its true side" {
  // The second list's product is larger, by 100,800 in about 4 * 10^21. The other factors make 1/2.
  smaller = [4000, 4005, 4006, 4016, 4017, 4022]
  larger = [4001, 4002, 4010, 4012, 4020, 4021]

  over = List.filled_by(6, i => (larger[i] * (6 + i), smaller[i] * (7 + i)))
  under = List.filled_by(6, i => (smaller[i] * (6 + i), larger[i] * (7 + i)))
  expect Curve(stepping_by(over)).median() == :not_reached
  expect Curve(stepping_by(under)).median() == :reached(6)
}

test "a curve whose factors repeat can land on exactly one half" {
  curve = Curve(stepping_by([(5, 6), (5, 6), (9, 10), (9, 10), (8, 9)]))
  expect curve.median() == :reached(5) and curve.at(5)?.value == 0.5
}

test "survival that's too small for a float can stop just over 0" {
  curve = Curve(stepping_by(List.filled(2000, (2, 3))))
  expect curve.at(2000)?.value == 5e-324 and curve.at(2001) is none
}

test "the median is the one that whole numbers give" (sketches: List<Sketch>) {
  items = items_of(sketches)

  var numerator = Nat.from_u64(1), denominator = Nat.from_u64(1), median = Median.not_reached
  for time in 0..horizon {
    at_risk = items.filter(item => item.is_at_risk(time))
    if at_risk.is_empty() { continue }

    survivors = at_risk.count(item => item.exit > time or item.outcome is :withdrawn)
    numerator = numerator.mul(Nat.from_u64(u64(survivors)))
    denominator = denominator.mul(Nat.from_u64(u64(at_risk.size)))
    if numerator.add(numerator).compare(denominator) <= 0 {
      median = :reached(time)
      break
    }
  }

  expect Curve(items).median() == median
}

test "the leukemia trial gives the published bands" {
  curve = Curve(treated())
  for (time, low, high) in [(6, 0.6197, 0.9516), (13, 0.4316, 0.8491), (23, 0.1881, 0.6801)] {
    expect curve.at(time)?.band is some(band)
      and band.low.is_near(low, 0.00005)
      and band.high.is_near(high, 0.00005)
  }
}

test "the leukemia trial gives the published intervals for the medians" {
  expect Curve(treated()).median_interval()
    == MedianInterval { low: :reached(13), high: :not_reached }
  expect Curve(untreated()).median_interval()
    == MedianInterval { low: :reached(4), high: :reached(11) }
}

test "one item's ending doesn't pin down the median" {
  expect Curve([ended(4)]).median_interval()
    == MedianInterval { low: :reached(4), high: :not_reached }
}

test "more confidence takes a wider band" {
  expect Curve(treated(), 0.9).at(10)?.band is some(narrow)
    and Curve(treated(), 0.99).at(10)?.band is some(wide)
    and wide.low < narrow.low
    and narrow.high < wide.high
}

test "curves are equal just when their rows and their confidence are" {
  expect Curve(treated(), 0.6) == Curve(treated(), 0.6)
  expect Curve(treated(), 0.6) != Curve(treated(), 0.95)

  // These have no bands, so the confidence doesn't show in their rows.
  items = each(List<Item>(), [withdrawn(3)], [ended(2), Item(5, 7, :ended("broke"))])
  expect Curve(items, 0.6).rows == Curve(items, 0.95).rows
  expect Curve(items, 0.6) != Curve(items, 0.95)
  expect Curve(items, 0.6) == Curve(items, 0.6)
  expect Curve(items, 0.6) != Curve(items + [withdrawn(9)], 0.6)
}

fn Median.time_or_never(self) -> Int {
  if self is :reached(time) { time } else { Int.max_value() }
}

test "the bands hold the curve, and the interval holds the median" (
  sketches: List<Sketch>,
  confidence: Confidence,
) {
  curve = Curve(items_of(sketches), confidence)
  for row in curve.rows {
    if row.survival.band is some(band) {
      expect 0.0 <= band.low <= row.survival.value <= band.high <= 1.0
    }
  }

  interval = curve.median_interval()
  expect interval.low.time_or_never()
    <= curve.median().time_or_never()
    <= interval.high.time_or_never()
}
