// Shares keep their digits, and so do their standard errors, however near to 1 they are.

import big { Integer }
import random
import survival { Item, Outcome, RiskTable }

import ../src/sample_builders { halving }

// The model's numbers are whole multiples of 2^-places, so it can subtract without losing digits.
const places = 1200

fn times(a: Integer, b: Integer) -> Integer { a.mul(b).shr(places) }

fn part_of(x: Integer, numerator: Int, denominator: Int) -> Integer {
  x.mul_int(numerator).div_rem_floor(Integer.from_int(denominator))?.quotient else panic("isn't 0")
}

fn one() -> Integer { Integer.from_int(1).shl(places) }

fn float_of(x: Integer) -> F64 { x.divide_to_float(one()) else panic("is small") }

// Returns a share and its variance at each of a kind's endings, by the sums in Marubini and
// Valsecchi's textbook. Multiplied out, those make the variance a·share² - 2·b·share + c.
fn precise_shares(items: [Item], kind: Str) -> List<(Integer, Integer)> {
  var own_endings = Map<Int, Int>()
  for item in items.filter(item => item.outcome == :ended(kind)) {
    own_endings.increment(item.exit)
  }

  zero = Integer.from_int(0)
  var found = List<(Integer, Integer)>(), survival = one(), share = zero
  var a = zero, b = zero, c = zero
  for row in RiskTable(items).rows.filter(row => row.ended > 0) {
    n = row.at_risk
    own = own_endings.get(row.time) else 0
    added = part_of(survival, own, n)
    share = share.add(added)
    if n > row.ended {
      a = a.add(part_of(one(), row.ended, n * (n - row.ended)))
      b = b.add(part_of(share, row.ended, n * (n - row.ended)))
      c = c.add(part_of(times(share, share), row.ended, n * (n - row.ended)))
    }

    b = b.add(part_of(added, 1, n))
    c = c.add(part_of(times(added, survival), n - own, n * n))
    c = c.add(part_of(times(added, share), 2, n))
    survival = part_of(survival, n - row.ended, n)
    if own > 0 {
      found.push((share, times(times(a, share).sub(b.mul_int(2)), share).add(c)))
    }
  }

  found
}

// Rounding errors can grow with the square of the number of items. So to be within 0.1% for a
// million, these few have to be far nearer.
fn expect_precise_shares(items: [Item]) {
  for kind, curve in survival.cumulative_shares(items) {
    precise = precise_shares(items, kind)
    expect curve.rows.size == precise.size
    for i, (share, variance) in precise {
      found = curve.rows[i].share
      error = float_of(variance.abs()).sqrt()
      expect found.standard_error.is_near(error, error * 1e-11)

      // A band depends on how far the share is from 0 and from 1. Floats near 1 are 1.1e-16 apart.
      value = float_of(share)
      short_of_one = float_of(one().sub(share))
      expect found.value.is_near(value, value * 1e-11)
      expect (1.0 - found.value).is_near(short_of_one, short_of_one * 1e-11 + 1e-16)
    }
  }
}

// After some halvings come waves of late items, in which any outcome but "worn" may be rare. A wave
// may have ties, may overlap the next, and may take survival to 0.
fn draw_waves(edit rng: random.Rng) -> List<Item> {
  others = [Outcome.ended("lost"), :ended("stolen"), :withdrawn]
  var start = rng.below(1 << rng.below(7))
  var items = halving(start, "worn")
  for _ in 0..=rng.below(3) {
    size = 1 + rng.below(1 << rng.below(11))
    length = 1 + rng.below(2 * size)
    rarity = 1 + rng.below(2 * size)
    for _ in 0..size {
      outcome = if rng.below(rarity) == 0 { others[rng.below(3)] } else { :ended("worn") }
      items.push(Item(start, start + 1 + rng.below(length), outcome))
    }

    start += rng.below(length + 1)
  }

  items
}

test "every share matches the textbook's sums, worked out to hundreds of digits" (seed: u64) {
  var rng = random.new(seed)
  expect_precise_shares(draw_waves(edit rng))
}

test "a standard error keeps its digits down to about 1e-154" {
  steps = 500
  items = halving(steps, "worn")
    + [Item(steps, steps + 1, :ended("lost"))]
    + List.filled_by(200, i => Item(steps, steps + 2 + i, :ended("worn")))

  expect survival.cumulative_shares(items)["lost"].rows[0].share.standard_error < 1e-151
  expect_precise_shares(items)
}

test "a share that's short of 1 by 1e-15 keeps its band" {
  steps = 40
  items = halving(steps, "worn")
    + [Item(steps, steps + 1, :ended("lost"))]
    + List.filled_by(each(700, 1000), i => Item(steps, steps + 2 + i, :ended("worn")))

  shares = survival.cumulative_shares(items)
  expect shares["lost"].at(9999) is some(lost)
    and shares["worn"].at(9999) is some(worn)
    and worn.value.is_near(1.0 - lost.value, 2e-16)
    and worn.band is some(band)
    and band.low < worn.value < band.high
}
