// The items of worked cases that several tests share.

import ./groups { Group }
import ./items { Item }
import ./sample_builders { ended, in_stratum, lettered, withdrawn }
import ./strata { StratifiedGroup }

// Weeks of remission in the leukemia trial of Freireich and others (1963), whose results are in
// most textbooks. These patients were given the drug 6-MP.
pub fn treated() -> List<Item> {
  [6, 6, 6, 7, 10, 13, 16, 22, 23].map(week => ended(week))
    + [6, 9, 10, 11, 17, 19, 20, 25, 32, 32, 34, 35].map(week => withdrawn(week))
}

// These were given a placebo.
pub fn untreated() -> List<Item> {
  [1, 1, 2, 2, 3, 4, 4, 5, 5, 8, 8, 8, 8, 11, 11, 12, 12, 15, 17, 22, 23].map(week => ended(week))
}

// The trial, with the treated patients' withdrawals recorded as a second kind of ending.
pub fn trial_with_losses() -> List<Group> {
  mixed =
    treated().map(item => if item.outcome is :withdrawn { ended(item.exit, "lost") } else { item })
  [Group { name: "6-MP", items: mixed }, Group { name: "placebo", items: untreated() }]
}

// The groups are alike within each stratum, but most of A is in the one where more items end.
pub fn different_mix() -> List<StratifiedGroup> {
  lettered([
    in_stratum("north", exiting_at_one(40, 40)) + in_stratum("south", exiting_at_one(2, 18)),
    in_stratum("north", exiting_at_one(10, 10)) + in_stratum("south", exiting_at_one(8, 72)),
  ])
}

fn exiting_at_one(endings: Size, withdrawals: Size) -> List<Item> {
  List.filled(endings, ended(1)) + List.filled(withdrawals, withdrawn(1))
}

pub fn two_regions() -> List<StratifiedGroup> {
  lettered([
    in_stratum("north", [ended(1), ended(3)]) + in_stratum("south", [ended(2), withdrawn(6)]),
    in_stratum("north", [ended(2), withdrawn(3)]) + in_stratum("south", [ended(5), withdrawn(6)]),
  ])
}

pub fn two_regions_and_a_lone_group() -> List<StratifiedGroup> {
  var groups = two_regions()
  groups[0].items += in_stratum("North", [ended(1), ended(2)])
  groups
}

pub fn kinds_and_late_entries() -> List<StratifiedGroup> {
  lettered([
    in_stratum("x", [ended(2), ended(4, "sold"), Item(2, 6, :ended("broke"))])
      + in_stratum("y", [ended(1)]),
    in_stratum("x", [ended(4), withdrawn(7)])
      + in_stratum("y", [ended(1, "sold"), Item(1, 3, :ended("broke"))]),
  ])
}

// A and C only meet through B.
pub fn chained_groups() -> List<StratifiedGroup> {
  lettered([
    in_stratum("north", [ended(1), ended(3)]),
    in_stratum("north", [ended(2), withdrawn(3)]) + in_stratum("south", [ended(2), withdrawn(6)]),
    in_stratum("south", [ended(5), withdrawn(6)]),
  ])
}

pub fn groups_that_never_meet() -> List<StratifiedGroup> {
  lettered([in_stratum("north", [ended(1), ended(2)]), in_stratum("south", [ended(1), ended(3)])])
}
