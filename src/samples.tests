// Items for the other tests.

import random

import ./groups { Group }
import ./items { Item, Outcome }
import ./strata { StratifiedGroup, StratifiedItem }

pub fn ended(exit: Int, kind: Str = "broke") -> Item { Item(0, exit, :ended(kind)) }

pub fn withdrawn(exit: Int) -> Item { Item(0, exit, :withdrawn) }

pub fn in_stratum(stratum: Str, items: [Item]) -> List<StratifiedItem> {
  items.map(item => StratifiedItem { stratum, item })
}

// The times are few, so that generated items often tie.
pub type Age = Int where 0 <= it <= 6
pub type Fate = broke | wore_out | stolen | withdrawn
pub data Sketch { is_late: Bool, entry: Age, stay: Age, fate: Fate }

pub fn items_of(sketches: [Sketch]) -> List<Item> {
  sketches.map(sketch => {
    outcome: Outcome = if sketch.fate is :withdrawn { :withdrawn } else { :ended(sketch.fate.name) }
    if sketch.is_late {
      Item(sketch.entry, sketch.entry + sketch.stay + 1, outcome)
    } else {
      Item(0, sketch.stay, outcome)
    }
  })
}

// For tests that need more items than a generated list tends to have.
pub fn draw_items(edit rng: random.Rng, size: Size) -> List<Item> {
  items_of(List.filled_by(size, _ => Sketch {
    is_late: rng.below(2) == 0,
    entry: rng.below(7),
    stay: rng.below(7),
    fate: Fate.all[rng.below(Fate.all.size)],
  }))
}

pub type GroupCount = Int where 2 <= it <= 8

// Puts each item in any of the groups, and in any of four strata.
pub fn scattered(edit rng: random.Rng, items: [Item], count: GroupCount) -> List<StratifiedGroup> {
  var lists = List.filled(count, List<StratifiedItem>())
  for item in items {
    lists[rng.below(count)].push(StratifiedItem { stratum: "x".repeat(rng.below(4)), item })
  }

  lettered(lists)
}

// The labels that `scattered` uses, in order.
pub const scattered_labels: List<Text> = ["", "x", "xx", "xxx"]

// Returns each group's items in one stratum.
pub fn lists_in(groups: [StratifiedGroup], label: Str) -> List<List<Item>> {
  groups.map(group => group.items.filter(each => each.stratum == label).map(each => each.item))
}

pub fn in_one_stratum(groups: [StratifiedGroup], label: Str) -> List<StratifiedGroup> {
  lettered(without_strata(groups).map(group => in_stratum(label, group.items)))
}

// Returns each order of the numbers from 0 up to a count.
pub fn all_orders(count: Int) -> List<List<Int>> {
  if count == 0 { return [List<Int>()] }

  all_orders(count - 1).flat_map(shorter => {
    List.filled_by(count, at => shorter[..at] + [count - 1] + shorter[at..])
  })
}

// Weeks of remission in the leukemia trial of Freireich and others (1963), whose results are in
// most textbooks. These patients were given the drug 6-MP.
pub fn treated() -> List<Item> {
  [6, 6, 6, 7, 10, 13, 16, 22, 23].map(week => ended(week))
    + [6, 9, 10, 11, 17, 19, 20, 25, 32, 32, 34, 35].map(week => withdrawn(week))
}

// These were given a placebo.
pub fn untreated() -> List<Item> {
  [1, 1, 2, 2, 3, 4, 4, 5, 5, 8, 8, 8, 8, 11, 11, 12, 12, 15, 17, 22, 23].map(week => ended(week))
}

// Names the groups "A", "B" and so on.
pub fn lettered(lists: [List<StratifiedItem>]) -> List<StratifiedGroup> {
  List.filled_by(lists.size, i => StratifiedGroup { name: "{Char('A' + u8(i))}", items: lists[i] })
}

pub fn without_strata(groups: [StratifiedGroup]) -> List<Group> {
  groups.map(group => Group { name: group.name, items: group.items.map(each => each.item) })
}

// The groups are alike within each stratum, but most of A is in the one where more items end.
pub fn different_mix() -> List<StratifiedGroup> {
  lettered([
    in_stratum("north", exiting_at_one(40, 40)) + in_stratum("south", exiting_at_one(2, 18)),
    in_stratum("north", exiting_at_one(10, 10)) + in_stratum("south", exiting_at_one(8, 72)),
  ])
}

fn exiting_at_one(endings: Size, withdrawals: Size) -> List<Item> {
  List.filled(endings, ended(1)) + List.filled(withdrawals, withdrawn(1))
}

pub fn two_regions() -> List<StratifiedGroup> {
  lettered([
    in_stratum("north", [ended(1), ended(3)]) + in_stratum("south", [ended(2), withdrawn(6)]),
    in_stratum("north", [ended(2), withdrawn(3)]) + in_stratum("south", [ended(5), withdrawn(6)]),
  ])
}

pub fn two_regions_and_a_lone_group() -> List<StratifiedGroup> {
  var groups = two_regions()
  groups[0].items += in_stratum("North", [ended(1), ended(2)])
  groups
}

pub fn kinds_and_late_entries() -> List<StratifiedGroup> {
  lettered([
    in_stratum("x", [ended(2), ended(4, "sold"), Item(2, 6, :ended("broke"))])
      + in_stratum("y", [ended(1)]),
    in_stratum("x", [ended(4), withdrawn(7)])
      + in_stratum("y", [ended(1, "sold"), Item(1, 3, :ended("broke"))]),
  ])
}

// A and C only meet through B.
pub fn chained_groups() -> List<StratifiedGroup> {
  lettered([
    in_stratum("north", [ended(1), ended(3)]),
    in_stratum("north", [ended(2), withdrawn(3)]) + in_stratum("south", [ended(2), withdrawn(6)]),
    in_stratum("south", [ended(5), withdrawn(6)]),
  ])
}

pub fn groups_that_never_meet() -> List<StratifiedGroup> {
  lettered([in_stratum("north", [ended(1), ended(2)]), in_stratum("south", [ended(1), ended(3)])])
}
