// Draws items from a known distribution, and checks that the estimates find it. This would catch a
// mistake that the code shares with the formulas in the other tests.

import random
import survival { Curve, Estimate, Group, Item, StratifiedGroup, StratifiedItem }

// Each day, a part breaks with a chance of 6%, or else wears out with a chance of 4%. Half of the
// parts are first looked at late, and are never seen if they've ended by then.
fn draw_parts(edit rng: random.Rng, size: Size) -> List<Item> {
  var items = List<Item>()
  while items.size < size {
    var life = 1
    while rng.below(10) > 0 { life += 1 }

    entry = if rng.below(2) == 0 { 0 } else { rng.below(10) }
    last_seen = entry + 1 + rng.below(30)
    if life > last_seen {
      items.push(Item(entry, last_seen, :withdrawn))
    } else if life > entry {
      items.push(Item(entry, life, :ended(if rng.below(10) < 6 { "broke" } else { "wore out" })))
    }
  }

  items
}

fn holds(estimate: Estimate?, truth: F64) -> Bool {
  estimate?.band is some(band) and band.low <= truth <= band.high
}

// Of 1,000 trials, chance alone moves a count of 950 or 50 by about 7, and these allow 3 times
// that.
test "95% bands hold the truth about 95% of the time" {
  true_survival = 0.9.powi(8)

  var rng = random.new(1), survival_held = 0, share_held = 0
  for _ in 0..1000 {
    items = draw_parts(edit rng, 150)
    if holds(Curve(items).at(8), true_survival) { survival_held += 1 }

    share = survival.cumulative_shares(items)["broke"].at(8)
    if holds(share, 0.6 * (1.0 - true_survival)) { share_held += 1 }
  }

  expect 929 <= survival_held <= 971
  expect 929 <= share_held <= 971
}

// These parts don't age, so their chance of lasting another 6 days is the same at any age.
test "an outlook's 95% bands hold the truth about 95% of the time" {
  var rng = random.new(5), held = 0
  for _ in 0..1000 {
    if holds(Curve(draw_parts(edit rng, 150)).outlook(5)?.at(6), 0.9.powi(6)) { held += 1 }
  }

  expect 929 <= held <= 971
}

test "groups that are alike give a p-value under 0.05 about 5% of the time" {
  var rng = random.new(2), false_alarms = 0
  for _ in 0..1000 {
    groups =
      [40, 50, 60, 70].map(size => Group { name: "{size}", items: draw_parts(edit rng, size) })
    if survival.compare(groups).p_value < 0.05 { false_alarms += 1 }
  }

  expect 29 <= false_alarms <= 71
}

// Each day, a subscriber leaves with this chance. Nobody is followed for more than 30 days.
fn draw_region(
  edit rng: random.Rng,
  region: Str,
  size: Size,
  percent: Int,
) -> List<StratifiedItem> {
  List.filled_by(size, _ => {
    var life = 1
    while rng.below(100) >= percent { life += 1 }

    last_seen = 1 + rng.below(30)
    outcome: survival.Outcome = if life > last_seen { :withdrawn } else { :ended("canceled") }
    StratifiedItem { stratum: region, item: Item(0, min(life, last_seen), outcome) }
  })
}

// Subscribers leave faster in the north, where most of the first plan is sold. Within a region, the
// first plan's rate is `ratio` times the second's.
fn draw_plans(edit rng: random.Rng, ratio: Int) -> List<StratifiedGroup> {
  first =
    draw_region(edit rng, "north", 80, 15 * ratio) + draw_region(edit rng, "south", 20, 2 * ratio)
  second = draw_region(edit rng, "north", 20, 15) + draw_region(edit rng, "south", 80, 2)
  [
    StratifiedGroup { name: "first", items: first },
    StratifiedGroup { name: "second", items: second },
  ]
}

test "plans that only differ in their mix are a false alarm 5% of the time, if there are strata" {
  var rng = random.new(3), with_strata = 0, without = 0
  for _ in 0..1000 {
    plans = draw_plans(edit rng, 1)
    if survival.compare_stratified(plans).overall.p_value < 0.05 { with_strata += 1 }

    pooled = plans.map(plan => Group { name: plan.name, items: plan.items.map(each => each.item) })
    if survival.compare(pooled).p_value < 0.05 { without += 1 }
  }

  expect 29 <= with_strata <= 71
  expect without > 950
}

test "a ratio's 95% interval holds the truth about 95% of the time" {
  var rng = random.new(4), held = 0
  for _ in 0..1000 {
    interval = survival.hazard_ratios_stratified(draw_plans(edit rng, 2), 1)[0].interval
    if interval is some(edges) and edges.low <= 2.0 <= edges.high { held += 1 }
  }

  expect 929 <= held <= 971
}
