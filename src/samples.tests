// Items for the other tests.

import random

import ./items { Item, Outcome }
import ./strata { StratifiedItem }

pub fn ended(exit: Int, kind: Str = "broke") -> Item { Item(0, exit, :ended(kind)) }

pub fn withdrawn(exit: Int) -> Item { Item(0, exit, :withdrawn) }

pub fn in_stratum(stratum: Str, items: [Item]) -> List<StratifiedItem> {
  items.map(item => StratifiedItem { stratum, item })
}

// The times are few, so that generated items often tie.
pub type Age = Int where 0 <= it <= 6
pub type Fate = broke | wore_out | stolen | withdrawn
pub data Sketch { is_late: Bool, entry: Age, stay: Age, fate: Fate }

pub fn items_of(sketches: [Sketch]) -> List<Item> {
  sketches.map(sketch => {
    outcome: Outcome = if sketch.fate is :withdrawn { :withdrawn } else { :ended(sketch.fate.name) }
    if sketch.is_late {
      Item(sketch.entry, sketch.entry + sketch.stay + 1, outcome)
    } else {
      Item(0, sketch.stay, outcome)
    }
  })
}

// For tests that need more items than a generated list tends to have.
pub fn draw_items(edit rng: random.Rng, size: Size) -> List<Item> {
  items_of(List.filled_by(size, _ => Sketch {
    is_late: rng.below(2) == 0,
    entry: rng.below(7),
    stay: rng.below(7),
    fate: Fate.all[rng.below(Fate.all.size)],
  }))
}

// Weeks of remission in the leukemia trial of Freireich and others (1963), whose results are in
// most textbooks. These patients were given the drug 6-MP.
pub fn treated() -> List<Item> {
  [6, 6, 6, 7, 10, 13, 16, 22, 23].map(week => ended(week))
    + [6, 9, 10, 11, 17, 19, 20, 25, 32, 32, 34, 35].map(week => withdrawn(week))
}

// These were given a placebo.
pub fn untreated() -> List<Item> {
  [1, 1, 2, 2, 3, 4, 4, 5, 5, 8, 8, 8, 8, 11, 11, 12, 12, 15, 17, 22, 23].map(week => ended(week))
}
