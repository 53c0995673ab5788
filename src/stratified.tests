import ./log_rank { compare }
import ./samples {
  chained_groups, different_mix, ended, groups_that_never_meet, in_stratum, kinds_and_late_entries,
  lettered, two_regions, two_regions_and_a_lone_group, withdrawn, without_strata,
}

fn totals(comparison: StratifiedComparison) -> List<Text> {
  comparison.overall.groups.map(group => {
    "{group.name} {group.observed} {group.expected.to_fixed(4)}"
  })
}

fn lines(comparison: StratifiedComparison) -> List<Text> {
  comparison.strata.flat_map(stratum => stratum.groups.map(group => {
    "{stratum.label}: {group.position} {group.name} {group.observed} {group.expected.to_fixed(4)}"
  }))
}

fn verdict(comparison: StratifiedComparison) -> (Text, Int, Text) {
  overall = comparison.overall
  (overall.chi_square.to_fixed(4), overall.degrees_of_freedom, overall.p_value.to_fixed(4))
}

test "groups that only differ in their mix of strata don't differ" {
  comparison = compare_stratified(different_mix())
  expect totals(comparison) == ["A 42 42.0000", "B 18 18.0000"]
  expect verdict(comparison) == ("0.0000", 1, "1.0000")
  expect compare(without_strata(different_mix())).chi_square.to_fixed(4) == "13.6457"
}

test "each stratum is listed with its own endings" {
  comparison = compare_stratified(two_regions())
  expect lines(comparison)
    == ["north: 0 A 2 1.3333", "north: 1 B 1 1.6667", "south: 0 A 1 0.8333", "south: 1 B 1 1.1667"]
  expect verdict(comparison) == ("0.5814", 1, "0.4458")
}

test "a stratum with one group adds to its totals, and not to the statistic" {
  comparison = compare_stratified(two_regions_and_a_lone_group())
  expect lines(comparison) == ["North: 0 A 2 2.0000"] + lines(compare_stratified(two_regions()))
  expect totals(comparison) == ["A 5 4.1667", "B 2 2.8333"]
  expect verdict(comparison) == ("0.5814", 1, "0.4458")
}

test "a kind and late entry work within each stratum" {
  comparison = compare_stratified(kinds_and_late_entries(), "broke")
  expect totals(comparison) == ["A 3 2.0000", "B 2 3.0000"]
  expect verdict(comparison) == ("1.0000", 1, "0.3173")
}

test "groups that only meet through another each add a degree of freedom" {
  comparison = compare_stratified(chained_groups())
  expect totals(comparison) == ["A 2 1.3333", "B 2 2.5000", "C 1 1.1667"]
  expect verdict(comparison) == ("0.6742", 2, "0.7138")
}

test "groups with the same name are told apart by their positions" {
  comparison =
    compare_stratified(chained_groups().map(group => StratifiedGroup { ..group, name: "A" }))
  expect lines(comparison)
    == ["north: 0 A 2 1.3333", "north: 1 A 1 1.6667", "south: 1 A 1 0.8333", "south: 2 A 1 1.1667"]
}

test "a stratum that says nothing is listed, and is no failure" {
  var groups = two_regions()
  for edit group in groups { group.items += in_stratum("", [withdrawn(4)]) }

  comparison = compare_stratified(groups)
  expect lines(comparison)[..2] == [": 0 A 0 0.0000", ": 1 B 0 0.0000"]
  expect comparison.overall == compare_stratified(two_regions()).overall
}

test "a comparison with nothing to go on in any stratum is refused" {
  expect compare_stratified(two_regions()[..each(0, 1)]) fails :too_few_groups
  expect compare_stratified(groups_that_never_meet()) fails :no_evidence
  expect compare_stratified(lettered([[], []])) fails :no_evidence
  expect compare_stratified(two_regions(), "misspelled") fails :no_evidence

  tied = in_stratum("north", [ended(1)]) + in_stratum("south", [ended(2)])
  expect compare_stratified(lettered([tied, tied])) fails :no_evidence
}
