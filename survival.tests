// The calls that users make, with each argument that they may leave out.

import ./src/sample_builders { ended, in_stratum, stepping_by }
import ./src/sample_cases { trial_with_losses }
import ./src/sample_generators { Sketch, items_of }

test "a comparison counts just the kind that it's given" {
  groups = trial_with_losses()
  expect compare(groups).groups.map(group => group.observed) == [21, 21]
  expect compare(groups, "lost").groups.map(group => group.observed) == [12, 0]
  expect compare(groups, "broke").groups.map(group => group.observed) == [9, 21]
  expect compare(groups, "broke").chi_square.is_near(16.79, 0.005)
}

test "a kind is matched by its exact text" {
  expect compare(trial_with_losses(), each("Broke", "broke ", "brok", "")) fails :no_evidence
  expect cumulative_shares([ended(1, "canceled"), ended(2, "Canceled"), ended(3, "")]).keys()
    == ["", "Canceled", "canceled"]
}

// Whether the band is the log-log one, for this critical value of the normal distribution.
fn has_log_log_band(chance: Estimate, z: F64) -> Bool {
  band = chance.band else return chance.value == 0.0 or chance.value == 1.0
  center = (-chance.value.ln()).ln()
  reach = z * chance.standard_error / (chance.value * chance.value.ln()).abs()
  band.low.is_near((-(center + reach).exp()).exp(), 1e-12)
    and band.high.is_near((-(center - reach).exp()).exp(), 1e-12)
}

test "every band is at the confidence that was asked for" (sketches: List<Sketch>) {
  items = items_of(sketches)
  for (confidence, z) in [(0.5, 0.6744897501960817), (0.99, 2.575829303548901)] {
    expect Curve(items, confidence).rows.all(row => has_log_log_band(row.survival, z))
    for _, share_curve in cumulative_shares(items, confidence) {
      expect share_curve.rows.all(row => has_log_log_band(row.share, z))
    }
  }
}

test "the confidence is 95% if it's left out" {
  items = trial_with_losses()[0].items
  expect Curve(items).rows == Curve(items, 0.95).rows
  expect cumulative_shares(items) == cumulative_shares(items, 0.95)
}

test "strata and ratios pass on the kind and the confidence, or else use every kind and 95%" {
  groups = trial_with_losses()
  one_stratum =
    groups.map(group => StratifiedGroup { name: group.name, items: in_stratum("", group.items) })
  expect compare_stratified(one_stratum).overall == compare(groups)
  expect compare_stratified(one_stratum, "broke").overall == compare(groups, "broke")

  usual = hazard_ratios(groups, 0)
  expect usual == hazard_ratios(groups, 0, none, 0.95)
  expect usual == hazard_ratios_stratified(one_stratum, 0)

  chosen = hazard_ratios(groups, 0, "broke", 0.5)
  expect chosen != hazard_ratios(groups, 0, "broke")
    and chosen != hazard_ratios(groups, 0, none, 0.5)
  expect chosen == hazard_ratios_stratified(one_stratum, 0, "broke", 0.5)
}

test "a confidence has to be strictly between 0 and 1" {
  expect Confidence.of(each(0.0, 1.0, -0.5, 95.0, 0.0 / 0.0)) is none
}

fn is_sound(chance: Estimate) -> Bool {
  0.0 <= chance.standard_error <= 1.0 and match chance.band {
    some(band) => 0.0 <= band.low <= chance.value <= band.high <= 1.0
    none => chance.value == 0.0 or chance.value == 1.0
  }
}

test "estimates stay sound at any confidence, as survival falls past the smallest float" {
  confidence = Confidence.of(each(5e-324, 0.95, 1.0 - F64.epsilon() / 2.0)) else panic("is valid")
  items = stepping_by(List.filled(800, (1, 3)), ["broke", "lost"])
  curve = Curve(items, confidence)
  expect curve.rows.all(row => is_sound(row.survival)) and curve.at(800)?.value == 0.0
  for _, share_curve in cumulative_shares(items, confidence) {
    expect share_curve.rows.all(row => is_sound(row.share))
    expect share_curve.at(800) is some(share) and share.value.is_near(0.5, 1e-12)
  }
}

test "only the order of the times matters, even if they're the largest" {
  groups = trial_with_losses()
  offset = Int.max_value() - 35
  moved = groups.map(group => Group {
    ..group,
    items: group.items.map(item => Item(offset, offset + item.exit, item.outcome)),
  })

  expect compare(moved) == compare(groups)
  expect Curve(moved[1].items).median() == :reached(offset + 8)
  expect cumulative_shares(moved[0].items)["lost"].at(Int.max_value())
    == cumulative_shares(groups[0].items)["lost"].at(35)
}
