// Runs up to a million items through each call, checks the answers, and logs how long each took. It
// also fails if an outlook, or a comparison of many groups, is too slow.

import math
import random
import survival { Curve, Estimate, Group, Item, ShareCurve, StratifiedGroup, StratifiedItem }

const size = 1_000_000

data WrongAnswer { what: Text }
data TooSlow { what: Text }

fn main() {
  // These draw their items, and check that the answers are near to the truth.
  items = spread_out(1, size)
  check_curve(items)
  check_shares(items)
  check_ten_groups()
  check_strata(2, 10)
  check_strata(2, size / 2)
  check_strata(1000, size / 2)  // A stratum should cost nothing for the groups that aren't in it.

  // These are worked cases.
  check_a_million_kinds()
  check_shares_near_one()
  check_close_medians()

  // These are the limits on time. Each is against another call, so it suits any machine.
  limit_time_for_outlooks(items)
  limit_time_for_many_groups()
}

fn check<E>(what: Str, is_right: fn() -> Bool fails E) {
  start = Clock.monotonic()
  if not is_right() { fail WrongAnswer { what } }
  Log.line("{what}: {(Clock.monotonic() - start).ms()} ms")
}

// Lives are spread evenly up to a billion, so hardly any tie, and end in 1,000 equally likely ways.
fn spread_out(seed: u64, count: Size) -> List<Item> {
  var rng = random.new(seed), items = List<Item>()
  while items.size < count {
    life = rng.below(1_000_000_000)
    entry = rng.below(2) * rng.below(500_000_000)
    last_seen = entry + 1 + rng.below(2_000_000_000)
    if life > last_seen {
      items.push(Item(entry, last_seen, :withdrawn))
    } else if life > entry {
      items.push(Item(entry, life, :ended("kind {rng.below(1000)}")))
    }
  }

  items
}

fn check_curve(items: [Item]) {
  check(
    "curve",
    () => Curve(items).median() is :reached(time) and (time - 500_000_000).abs() < 5_000_000,
  )
}

fn check_shares(items: [Item]) {
  left = Curve(items).at(500_000_000)?.value else fail WrongAnswer { what: "survival" }
  check("shares", () => {
    shares = survival.cumulative_shares(items)
    halfway = shares.filter_map((_, curve) => curve.at(500_000_000)?.value)
    shares.size == 1000
      and (left + math.sum(halfway)).is_near(1.0, 1e-10)
      and shares.all(
        (_, curve) => curve.at(500_000_000) is some(share) and share.value.is_near(0.0005, 0.00015)
      )
  })
}

fn check_ten_groups() {
  groups = List.filled_by(10, i => Group { name: "{i}", items: spread_out(u64(i), size / 10) })
  check("ten groups", () => survival.compare(groups).p_value > 0.001)
  check("their ratios", () => {
    survival.hazard_ratios(groups, 0)
      .all(group => group.ratio is :finite(x) and x.is_near(1.0, 0.03))
  })
}

fn check_strata(group_count: Size, stratum_count: Size) {
  groups = stratified(group_count, stratum_count)
  check("{group_count} groups in {stratum_count} strata", () => {
    comparison = survival.compare_stratified(groups)
    comparison.strata.size == stratum_count
      and comparison.overall.degrees_of_freedom == group_count - 1
      and comparison.overall.p_value > 0.001
  })

  check("their ratios", () => {
    survival.hazard_ratios_stratified(groups, 0, confidence: 0.999)[1].interval is some(interval)
      and 0.5 < interval.low < 1.0 < interval.high < 2.0
  })
}

// The groups are alike. Each stratum has the same number of items from two neighboring groups.
fn stratified(group_count: Size, stratum_count: Size) -> List<StratifiedGroup> {
  var groups = List.filled_by(group_count, i => StratifiedGroup { name: "{i}", items: [] })
  for i, item in spread_out(2, size) {
    stratum = i / 2 % stratum_count
    groups[(stratum + i % 2) % group_count].items.push(StratifiedItem {
      stratum: "stratum {stratum}",
      item,
    })
  }

  groups
}

// A kind should cost nothing for the other kinds' endings, or this would take hours.
fn check_a_million_kinds() {
  each_its_own = List.filled_by(size, i => Item(0, i, :ended("kind {i}")))
  check("shares of a million kinds", () => {
    shares = survival.cumulative_shares(each_its_own)
    shares.size == size and shares.all((_, curve) => {
      share = curve.rows[0].share
      share.value.is_near(1e-6, 1e-12) and share.standard_error.is_near(1e-6, 1e-12)
    })
  })
}

fn check_shares_near_one() {
  check("a share near 1", () => {
    shares = survival.cumulative_shares(mostly_worn(size, ["lost"]))
    has_errors(shares, 2_000_000, [6.1237e-7, 6.1237e-7])
      and shares["worn"].at(2_000_000) is some(last)
      and last.value.is_near(0.9999995, 5e-9)
      and last.band is some(band)
      and band.low.is_near(0.9999945, 5e-8)
      and band.high.is_near(0.99999995, 5e-9)
      and has_errors(shares, 500_004, [6.1237e-7, 0.17678])
      and shares["worn"].at(500_004) is some(halfway)
      and halfway.value.is_near(0.75, 1e-6)
      and has_errors(shares, 1_000_003, [6.1237e-7, 1.0000e-6])
      and shares["worn"].at(1_000_003) is some(one_left)
      and one_left.value.is_near(0.999999, 5e-8)
  })

  for (late, error) in [(500_000, 1.2247e-6), (400_000, 1.5309e-6), (10, 0.049593)] {
    check("the same with {late} late items", () => {
      has_errors(survival.cumulative_shares(mostly_worn(late, ["lost"])), 2_000_000, [error, error])
    })
  }

  check("the same with three kinds", () => {
    shares = survival.cumulative_shares(mostly_worn(size, ["lost", "stolen", "stolen"]))
    has_errors(shares, 2_000_000, [6.1237e-7, 1.0000e-6, 1.3693e-6])
  })

  check("the same with one kind", () => {
    survival.cumulative_shares(mostly_worn(size, []))["worn"].at(2_000_000)
      == Estimate { value: 1.0, standard_error: 0.0 }
  })
}

// Two items are watched from the start, and the rest enter late. All but the rare ones end as
// "worn".
fn mostly_worn(late: Size, rare_kinds: [Str]) -> List<Item> {
  [Item(0, 1, :ended("worn")), Item(0, 4, :ended("worn"))]
    + rare_kinds.map(kind => Item(2, 3, :ended(kind)))
    + List.filled_by(late, i => Item(2, 5 + i, :ended("worn")))
}

// The standard errors are in the order of the kinds' names, and are given to five digits.
fn has_errors(shares: Map<Text, ShareCurve>, time: Int, errors: [F64]) -> Bool {
  found = shares.filter_map((_, curve) => curve.at(time)?.standard_error)
  found.size == errors.size and every i, error in errors { found[i].is_near(error, error * 1e-4) }
}

fn check_close_medians() {
  // At time 637,046 this curve is 9.6e-18 over one half, so its factors are all multiplied out.
  closest = alternating(73_952, 10_878, 900_085)
  check("a median that needs exact arithmetic", () => Curve(closest).median() == :reached(637_048))

  items = grazing()
  check("a median that grazes one half", () => Curve(items).median() == :reached(668_450))
}

// At time 668,448 their curve is 2.2e-13 over one half (by mpmath), which is too close for floats.
fn grazing() -> List<Item> { alternating(64_356, 0, size - 64_356) }

// These are slow cases for the median. After the exits at 0, withdrawals and endings alternate, so
// no factors cancel.
fn alternating(ended_at_zero: Size, withdrawn_at_zero: Size, last_exit: Int) -> List<Item> {
  var items = List.filled(ended_at_zero, Item(0, 0, :ended("broke")))
  items.grow_by(withdrawn_at_zero, Item(0, 0, :withdrawn))
  for time in 1..=last_exit {
    items.push(Item(0, time, if time % 2 == 0 { :ended("broke") } else { :withdrawn }))
  }

  items
}

fn limit_time_for_outlooks(items: [Item]) {
  time_outlook("an outlook", items, 1_000_000, time => (time - 499_500_000).abs() < 5_000_000)

  // Here only the outlook grazes one half, since the curve has one more ending before it.
  later = grazing().map(item => Item(0, item.exit + 1, item.outcome))
  older = [Item(0, 0, :ended("broke"))] + later
  time_outlook("an outlook that grazes one half", older, 0, time => time == 668_451)
}

// An outlook and its median should take about as long as building the curve, or less.
fn time_outlook(what: Str, items: [Item], age: Int, is_right: fn(Int) -> Bool) {
  curve = Curve(items)
  building = best_time(() => { _ = Curve(items) })
  asking = best_time(() => {
    if not (curve.outlook(age)?.median() is :reached(time) and is_right(time)) {
      fail WrongAnswer { what }
    }
  })

  Log.line("{what}: {asking.ms()} ms, and {building.ms()} ms for its curve")
  if asking > building * 2 { fail TooSlow { what } }
}

// Each ending should cost time in proportion to the number of groups, and not to its square.
fn limit_time_for_many_groups() {
  few = time_to_compare(10)
  many = time_to_compare(1000)
  Log.line("50,000 items take {few} in 10 groups, and {many} in 1,000")
  if many > few * 150 { fail TooSlow { what: "1,000 groups" } }
}

// Splits 50,000 items into groups.
fn time_to_compare(group_count: Size) -> Duration {
  groups = List.filled_by(group_count, i => Group {
    name: "{i}",
    items: spread_out(u64(i), 50_000 / group_count),
  })

  best_time(() => { _ = survival.compare(groups) })
}

// The quickest of three runs counts, in case the machine is busy.
fn best_time<E>(run: fn() fails E) -> Duration {
  var best = 1h
  for _ in 0..3 {
    start = Clock.monotonic()
    run()
    best = min(best, Clock.monotonic() - start)
  }

  best
}
