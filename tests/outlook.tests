// A curve's outlook at an age, as a user sees it.

import survival { Curve, Estimate, Item, MedianInterval }

import /src/samples { ended, withdrawn }

fn pumps() -> Curve {
  Curve([1, 2, 4, 6, 9].map(age => ended(age)) + [withdrawn(4), withdrawn(10)])
}

fn outlook_at(curve: Curve, age: Int) -> Curve { curve.outlook(age) else panic("has an outlook") }

fn is_chance(estimate: Estimate?, chance: F64) -> Bool {
  estimate is some(found) and found.value.is_near(chance, 1e-12)
}

// The worked cases are rounded to four places.
fn has_spread(estimate: Estimate?, standard_error: F64, low: F64, high: F64) -> Bool {
  estimate is some(found)
    and found.standard_error.is_near(standard_error, 0.00005)
    and found.band is some(band)
    and band.low.is_near(low, 0.00005)
    and band.high.is_near(high, 0.00005)
}

const certain = Estimate { value: 1.0, standard_error: 0.0 }

test "an outlook between two endings" {
  outlook = outlook_at(pumps(), 3)
  expect outlook.at(each(-1, 0)) == certain
  expect is_chance(outlook.at(1), 4.0 / 5.0) and is_chance(outlook.at(2), 4.0 / 5.0)
  expect is_chance(outlook.at(3), 8.0 / 15.0)
  expect is_chance(outlook.at(6), 4.0 / 15.0) and is_chance(outlook.at(7), 4.0 / 15.0)
  expect outlook.at(8) is none
  expect has_spread(outlook.at(3), 0.2483, 0.0683, 0.8631)
  expect outlook.median() == :reached(6)
  expect outlook.median_interval() == MedianInterval { low: :reached(1), high: :not_reached }
}

test "an ending at exactly the outlook's age is in the past" {
  outlook = outlook_at(pumps(), 4)
  expect outlook.at(0) == certain and outlook.at(1) == certain
  expect is_chance(outlook.at(2), 2.0 / 3.0) and has_spread(outlook.at(2), 0.2722, 0.0541, 0.9452)
  expect is_chance(outlook.at(5), 1.0 / 3.0)
  expect outlook.median() == :reached(5)
}

test "an outlook after the last ending" {
  outlook = outlook_at(pumps(), 9)
  expect outlook.at(1) == certain and outlook.at(2) is none
  expect outlook.median() == :not_reached
  expect outlook.median_interval() == MedianInterval { low: :not_reached, high: :not_reached }
}

test "there's no outlook for a negative age, from the last exit on, or with no items" {
  expect pumps().outlook(each(Int.min_value(), -1, 10, 11, Int.max_value())) is none
  expect Curve([]).outlook(0) is none
}

test "an outlook starts afresh if the curve is already 0" {
  curve = Curve([ended(2)] + [7, 8, 12].map(age => Item(5, age, :ended("broke"))))
  expect curve.rows.all(row => row.survival.value == 0.0)

  at_five = outlook_at(curve, 5)
  expect at_five.at(1) == certain
  expect is_chance(at_five.at(2), 2.0 / 3.0) and is_chance(at_five.at(3), 1.0 / 3.0)
  expect at_five.at(7)?.value == 0.0 and at_five.at(100)?.value == 0.0
  expect at_five.median() == :reached(3)

  expect outlook_at(curve, 3).median() == :reached(5)

  at_one = outlook_at(curve, 1)
  expect at_one.median() == :reached(1)
  for time in 1..=100 { expect at_one.at(time)?.value == 0.0 }

  expect curve.outlook(12) is none
}

test "endings at 0 are in the past for the outlook at 0" {
  curve = Curve([ended(0), ended(0), ended(3), ended(5), withdrawn(8)])
  expect is_chance(curve.at(3), 2.0 / 5.0) and curve.median() == :reached(3)

  outlook = outlook_at(curve, 0)
  expect outlook.at(0) == certain
  expect is_chance(outlook.at(3), 2.0 / 3.0) and is_chance(outlook.at(5), 1.0 / 3.0)
  expect outlook.median() == :reached(5)
}

test "an outlook is at the curve's confidence" {
  items = [
    (25, ended(1)),
    (10, ended(3)),
    (22, ended(5)),
    (30, ended(8)),
    (13, withdrawn(9)),
  ].flat_map(((count, item)) => List.filled(count, item))

  usual = outlook_at(Curve(items), 1)
  expect is_chance(usual.at(4), 43.0 / 75.0) and has_spread(usual.at(4), 0.0571, 0.4538, 0.6760)
  expect usual.median() == :reached(7)
  expect usual.median_interval() == MedianInterval { low: :reached(4), high: :reached(7) }

  narrow = outlook_at(Curve(items, 0.6), 1)
  expect has_spread(narrow.at(4), 0.0571, 0.5237, 0.6197)
  expect narrow.median_interval() == MedianInterval { low: :reached(7), high: :reached(7) }
}
