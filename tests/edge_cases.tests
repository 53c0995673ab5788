// What a user sees when an input is refused, or when the items are awkward.

import survival { Curve, Estimate, Group, Item, MedianInterval, RiskTable }

import ../src/sample_builders { ended, halving, withdrawn }

// Returns a call's failure as text.
fn reason<E: Shown>(call: fn() fails E) -> Text {
  call() catch e { return "{e}" }
  "it didn't fail"
}

test "a bad item says why" {
  expect reason(() => { _ = Item(-1, 3, :withdrawn) }) == "an item's times can't be negative"
  expect reason(() => { _ = Item(4, 3, :withdrawn) }) == "an item can't exit before it enters"
  expect reason(() => { _ = Item(3, 3, :withdrawn) })
    == "an item that enters late has to exit after it enters"
}

test "comparisons and ratios that fail say why" {
  one = List.filled(1, Group { name: "A", items: [withdrawn(1)] })
  two = one + one
  expect reason(() => { _ = survival.compare(one) }) == "a comparison needs at least two groups"
  expect reason(() => { _ = survival.compare(two) })
    == "no ending that some item outlasted happened while two groups were at risk"

  expect reason(() => { _ = survival.hazard_ratios(one, 2) })
    == "hazard ratios need at least two groups"
  expect reason(() => { _ = survival.hazard_ratios(two, 2) })
    == "there's no group at the reference's position, counting from 0"
}

test "if all that are left end at once, the median's interval stays open" {
  curve = Curve(List.filled(100, withdrawn(3)) + List.filled(900, ended(12)))
  expect curve.median() == :reached(12)
  expect curve.median_interval() == MedianInterval { low: :reached(12), high: :not_reached }
}

test "survival and the shares carry over a gap with nobody at risk" {
  items = [ended(2), withdrawn(3), Item(6, 8, :ended("lost")), Item(6, 9, :withdrawn)]
  curve = Curve(items)
  shares = survival.cumulative_shares(items)

  expect RiskTable(items).at(5).at_risk == 0 and curve.at(5)?.value == 0.5
  expect shares["broke"].at(5)?.value == 0.5 and shares["lost"].at(5)?.value == 0.0

  expect curve.at(9)?.value == 0.25
  expect shares["broke"].at(9) is some(broke)
    and broke.value == 0.5
    and broke.standard_error.to_fixed(5) == "0.35355"
  expect shares["lost"].at(9) is some(lost) and lost.value == 0.25 and lost.standard_error == 0.25

  expect curve.at(10) is none and shares["broke"].at(10) is none and shares["lost"].at(10) is none
}

test "a kind that first ends after survival is 0 has a curve, with a share of 0" {
  shares =
    survival.cumulative_shares([ended(2), Item(5, 7, :ended("lost")), Item(5, 9, :withdrawn)])
  expect shares["lost"].rows.map(row => (row.time, row.at_risk, row.ended, row.share))
    == [(7, 2, 1, Estimate { value: 0.0, standard_error: 0.0, band: none })]

  expect shares["lost"].at(100)?.value == 0.0 and shares["broke"].at(100)?.value == 1.0
  expect shares["lost"].at(-1)?.value == 0.0 and shares["broke"].at(-1)?.value == 0.0
}

test "a share that a float can't tell from 1 has no band, but keeps its standard error" {
  items = halving(60) + [Item(60, 61, :ended("lost")), Item(60, 62, :ended("broke"))]
  shares = survival.cumulative_shares(items)
  expect shares["broke"].at(62) is some(broke)
    and broke.value == 1.0
    and broke.band is none
    and broke.standard_error.is_near(2.3951e-18, 0.00005e-18)

  expect shares["lost"].at(62) is some(lost)
    and lost.value.is_near(4.3368e-19, 0.00005e-19)
    and lost.band is not none
    and lost.standard_error.is_near(2.3951e-18, 0.00005e-18)
}
