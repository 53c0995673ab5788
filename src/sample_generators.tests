// Items, groups and orders for the tests that try many inputs.

import random

import ./items { Item, Outcome }
import ./sample_builders { lettered }
import ./strata { StratifiedGroup, StratifiedItem }

// The times are few, so that generated items often tie.
const max_age = 6

// No generated item exits after this. It's the longest stay, from just after the latest entry.
pub const latest_exit = max_age + 1 + max_age

// The times in `0..horizon` cover every generated item's life, and one moment beyond.
pub const horizon = latest_exit + 2

pub type Age = Int where 0 <= it <= max_age
pub type Fate = broke | wore_out | stolen | withdrawn
pub data Sketch { is_late: Bool, entry: Age, stay: Age, fate: Fate }

pub fn items_of(sketches: [Sketch]) -> List<Item> {
  sketches.map(sketch => {
    outcome: Outcome = if sketch.fate is :withdrawn { :withdrawn } else { :ended(sketch.fate.name) }
    if sketch.is_late {
      Item(sketch.entry, sketch.entry + sketch.stay + 1, outcome)
    } else {
      Item(0, sketch.stay, outcome)
    }
  })
}

// For tests that need more items than a generated list tends to have.
pub fn draw_items(edit rng: random.Rng, size: Size) -> List<Item> {
  items_of(List.filled_by(size, _ => Sketch {
    is_late: rng.below(2) == 0,
    entry: rng.below(max_age + 1),
    stay: rng.below(max_age + 1),
    fate: Fate.all[rng.below(Fate.all.size)],
  }))
}

pub type GroupCount = Int where 2 <= it <= 8

// Puts each item in any of the groups, and in any of four strata.
pub fn scattered(edit rng: random.Rng, items: [Item], count: GroupCount) -> List<StratifiedGroup> {
  var lists = List.filled(count, List<StratifiedItem>())
  for item in items {
    lists[rng.below(count)].push(StratifiedItem { stratum: "x".repeat(rng.below(4)), item })
  }

  lettered(lists)
}

// The labels that `scattered` uses, in order.
pub const scattered_labels: List<Text> = ["", "x", "xx", "xxx"]

// Returns each order of the numbers from 0 up to a count.
pub fn all_orders(count: Int) -> List<List<Int>> {
  if count == 0 { return [List<Int>()] }

  all_orders(count - 1).flat_map(shorter => {
    List.filled_by(count, at => shorter[..at] + [count - 1] + shorter[at..])
  })
}
