// A curve's outlook at an age, as a user sees it.

import random
import survival { Confidence, Curve, Estimate, Item, MedianInterval, Outcome }

import ../src/sample_builders { ended, stepping_by, withdrawn }
import ../src/sample_generators { Sketch, draw_items, horizon, items_of, latest_exit }

fn pumps() -> Curve {
  Curve([1, 2, 4, 6, 9].map(age => ended(age)) + [withdrawn(4), withdrawn(10)])
}

fn outlook_at(curve: Curve, age: Int) -> Curve { curve.outlook(age) else panic("has an outlook") }

fn is_chance(estimate: Estimate?, chance: F64) -> Bool {
  estimate is some(found) and found.value.is_near(chance, 1e-12)
}

// The worked cases are rounded to four places.
fn has_spread(estimate: Estimate?, standard_error: F64, low: F64, high: F64) -> Bool {
  estimate is some(found)
    and found.standard_error.is_near(standard_error, 0.00005)
    and found.band is some(band)
    and band.low.is_near(low, 0.00005)
    and band.high.is_near(high, 0.00005)
}

const certain = Estimate { value: 1.0, standard_error: 0.0 }

test "an outlook between two endings" {
  outlook = outlook_at(pumps(), 3)
  expect outlook.at(each(-1, 0)) == certain
  expect is_chance(outlook.at(1), 4.0 / 5.0) and is_chance(outlook.at(2), 4.0 / 5.0)
  expect is_chance(outlook.at(3), 8.0 / 15.0)
  expect is_chance(outlook.at(6), 4.0 / 15.0) and is_chance(outlook.at(7), 4.0 / 15.0)
  expect outlook.at(8) is none
  expect has_spread(outlook.at(3), 0.2483, 0.0683, 0.8631)
  expect outlook.median() == :reached(6)
  expect outlook.median_interval() == MedianInterval { low: :reached(1), high: :not_reached }
}

test "an ending at exactly the outlook's age is in the past" {
  outlook = outlook_at(pumps(), 4)
  expect outlook.at(0) == certain and outlook.at(1) == certain
  expect is_chance(outlook.at(2), 2.0 / 3.0) and has_spread(outlook.at(2), 0.2722, 0.0541, 0.9452)
  expect is_chance(outlook.at(5), 1.0 / 3.0)
  expect outlook.median() == :reached(5)
}

test "an outlook after the last ending" {
  outlook = outlook_at(pumps(), 9)
  expect outlook.at(1) == certain and outlook.at(2) is none
  expect outlook.median() == :not_reached
  expect outlook.median_interval() == MedianInterval { low: :not_reached, high: :not_reached }
}

test "there's no outlook for a negative age, from the last exit on, or with no items" {
  expect pumps().outlook(each(Int.min_value(), -1, 10, 11, Int.max_value())) is none
  expect Curve([]).outlook(0) is none
}

test "an outlook starts afresh if the curve is already 0" {
  curve = Curve([ended(2)] + [7, 8, 12].map(age => Item(5, age, :ended("broke"))))
  expect curve.rows.all(row => row.survival.value == 0.0)

  at_five = outlook_at(curve, 5)
  expect at_five.at(1) == certain
  expect is_chance(at_five.at(2), 2.0 / 3.0) and is_chance(at_five.at(3), 1.0 / 3.0)
  expect at_five.at(7)?.value == 0.0 and at_five.at(100)?.value == 0.0
  expect at_five.median() == :reached(3)

  expect outlook_at(curve, 3).median() == :reached(5)

  at_one = outlook_at(curve, 1)
  expect at_one.median() == :reached(1)
  for time in 1..=100 { expect at_one.at(time)?.value == 0.0 }

  expect curve.outlook(12) is none
}

test "endings at 0 are in the past for the outlook at 0" {
  curve = Curve([ended(0), ended(0), ended(3), ended(5), withdrawn(8)])
  expect is_chance(curve.at(3), 2.0 / 5.0) and curve.median() == :reached(3)

  outlook = outlook_at(curve, 0)
  expect outlook.at(0) == certain
  expect is_chance(outlook.at(3), 2.0 / 3.0) and is_chance(outlook.at(5), 1.0 / 3.0)
  expect outlook.median() == :reached(5)
}

test "an outlook is at the curve's confidence" {
  items = [
    (25, ended(1)),
    (10, ended(3)),
    (22, ended(5)),
    (30, ended(8)),
    (13, withdrawn(9)),
  ].flat_map(((count, item)) => List.filled(count, item))

  usual = outlook_at(Curve(items), 1)
  expect is_chance(usual.at(4), 43.0 / 75.0) and has_spread(usual.at(4), 0.0571, 0.4538, 0.6760)
  expect usual.median() == :reached(7)
  expect usual.median_interval() == MedianInterval { low: :reached(4), high: :reached(7) }

  narrow = outlook_at(Curve(items, 0.6), 1)
  expect has_spread(narrow.at(4), 0.0571, 0.5237, 0.6197)
  expect narrow.median_interval() == MedianInterval { low: :reached(7), high: :reached(7) }
}

test "curves whose outlooks have different bands aren't equal" {
  items = [ended(2)] + [7, 8, 12].map(age => Item(5, age, :ended("broke")))
  usual = Curve(items, 0.95)
  narrow = Curve(items, 0.6)
  expect has_spread(outlook_at(usual, 5).at(2), 0.2722, 0.0541, 0.9452)
  expect has_spread(outlook_at(narrow, 5).at(2), 0.2722, 0.3882, 0.8405)
  expect usual != narrow

  for same in [Curve(items), Curve(items.reversed())] {
    expect same == usual and outlook_at(same, 5) == outlook_at(usual, 5)
  }
}

test "outlooks at different confidences aren't equal, even with no bands" {
  usual = Curve([withdrawn(4)], 0.95)
  narrow = Curve([withdrawn(4)], 0.6)
  expect usual != narrow and outlook_at(usual, 1) != outlook_at(narrow, 1)
}

// From before any generated item is at risk until after they've all exited.
type AnyTime = Int where -1 <= it < horizon

test "the chance and its standard error are what counting the items gives" (
  sketches: List<Sketch>,
  age: AnyTime,
) {
  items = items_of(sketches)
  curve = Curve(items)
  expect (curve.outlook(age) is not none) == (age >= 0 and items.any(item => item.exit > age))
  outlook = curve.outlook(age) else return

  var chance = 1.0, greenwood_sum = 0.0
  for further in -2..horizon + 5 {
    time = age + further
    at_risk = F64(items.count(item => item.is_at_risk(time)))
    endings = F64(items.count(item => item.exit == time and item.outcome is :ended(_)))
    if further > 0 and endings > 0.0 {
      chance *= 1.0 - endings / at_risk
      if endings < at_risk { greenwood_sum += endings / (at_risk * (at_risk - endings)) }
    }

    if chance == 0.0 or items.any(item => item.exit >= time) {
      expect outlook.at(further) is some(found)
        and found.value.is_near(chance, 1e-12)
        and found.standard_error.is_near(chance * greenwood_sum.sqrt(), 1e-12)
    } else {
      expect outlook.at(further) is none
    }
  }
}

test "the chance is the curve's later value, divided by its value at the age" (seed: u64) {
  var rng = random.new(seed)
  curve = Curve(draw_items(edit rng, 30))
  for age in 0..=latest_exit {
    outlook = curve.outlook(age) else continue
    now = curve.at(age)?.value else panic("the age is before the last exit")
    if now == 0.0 { continue }

    for further in 0..horizon {
      match curve.at(age + further) {
        some(later) => expect is_chance(outlook.at(further), later.value / now)
        none => expect outlook.at(further) is none
      }
    }
  }
}

// `trimmed` counts its times from the age, and has no trace of the items that exit by then.
test "an outlook is the curve of the items that outlast the age, to the last digit" (
  sketches: List<Sketch>,
  confidence: Confidence,
) {
  items = items_of(sketches)
  for age in 0..=latest_exit {
    kept = items.filter(item => item.exit > age)
    trimmed = kept.map(item => Item(max(item.entry - age, 0), item.exit - age, item.outcome))

    outlook = Curve(items, confidence).outlook(age)
    expect outlook == Curve(kept, confidence).outlook(age)
    expect if kept.is_empty() { outlook is none } else { outlook == Curve(trimmed, confidence) }
  }
}

test "an outlook's own outlook is the curve's at the sum of their ages" (sketches: List<Sketch>) {
  curve = Curve(items_of(sketches), 0.6)
  for age in 0..=latest_exit {
    outlook = curve.outlook(age) else continue
    for further in 0..=latest_exit {
      expect outlook.outlook(further) == curve.outlook(age + further)
    }
  }
}

test "an outlook that stops at exactly one half has reached its median" {
  for half in 1..100 {
    early = List.filled_by(half % 7 + 1, age => ended(age))
    late = List.filled_by(2 * half, i => if i < half { ended(i + 11) } else { withdrawn(999) })
    outlook = outlook_at(Curve(early + late), 10)
    expect outlook.median() == :reached(half) and outlook.at(half)?.value == 0.5
  }
}

test "an outlook keeps its digits where the curve is too small for a float" {
  curve = Curve(stepping_by(List.filled(2000, (2, 3))))
  expect curve.at(1990)?.value == 5e-324
  outlook = outlook_at(curve, 1990)
  expect is_chance(outlook.at(2), 4.0 / 9.0) and outlook.median() == :reached(2)
}

test "the largest ages and further times don't overflow" {
  largest = Int.max_value()
  curve = Curve([ended(1), ended(largest - 1), withdrawn(largest)])
  expect is_chance(outlook_at(curve, 0).at(largest), 1.0 / 3.0)

  outlook = outlook_at(curve, largest - 2)
  expect outlook.at(Int.min_value()) == certain and outlook.median() == :reached(1)
  expect outlook.at(2)?.value == 0.5 and outlook.at(largest) is none
}
