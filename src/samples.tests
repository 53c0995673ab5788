// Items for the other tests.

import ./items { Item, Outcome }

pub fn ended(exit: Int, kind: Str = "broke") -> Item { Item(0, exit, :ended(kind)) }

pub fn withdrawn(exit: Int) -> Item { Item(0, exit, :withdrawn) }

// The times are few, so that generated items often tie.
pub type Age = Int where 0 <= it <= 6
pub type Fate = broke | wore_out | stolen | withdrawn
pub data Sketch { is_late: Bool, entry: Age, stay: Age, fate: Fate }

pub fn items_of(sketches: [Sketch]) -> List<Item> {
  sketches.map(sketch => {
    outcome: Outcome = if sketch.fate is :withdrawn { :withdrawn } else { :ended(sketch.fate.name) }
    if sketch.is_late {
      Item(sketch.entry, sketch.entry + sketch.stay + 1, outcome)
    } else {
      Item(0, sketch.stay, outcome)
    }
  })
}
