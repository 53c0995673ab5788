// Short ways for tests to build items and groups, and to rearrange them.

import ./groups { Group }
import ./items { Item }
import ./strata { StratifiedGroup, StratifiedItem }

pub fn ended(exit: Int, kind: Str = "broke") -> Item { Item(0, exit, :ended(kind)) }

pub fn withdrawn(exit: Int) -> Item { Item(0, exit, :withdrawn) }

// Returns items whose curve is the product of the fractions, with a step at each of 1, 2, 3 and on.
// Each step has items of its own, and its endings take the kinds in turn.
pub fn stepping_by(fractions: [(Int, Int)], kinds: [Str] = ["broke"]) -> List<Item> {
  var items = List<Item>()
  for entry, (survivors, at_risk) in fractions {
    items.grow_by(survivors, Item(entry, entry + 1, :withdrawn))
    for i in 0..at_risk - survivors {
      items.push(Item(entry, entry + 1, :ended(kinds[i % kinds.size])))
    }
  }

  items
}

// Half of those at risk end at each time from 1 to `steps`.
pub fn halving(steps: Size, kind: Str = "broke") -> List<Item> {
  stepping_by(List.filled(steps, (1, 2)), [kind])
}

pub fn in_stratum(stratum: Str, items: [Item]) -> List<StratifiedItem> {
  items.map(item => StratifiedItem { stratum, item })
}

// Names the groups "A", "B" and so on.
pub fn lettered(lists: [List<StratifiedItem>]) -> List<StratifiedGroup> {
  List.filled_by(lists.size, i => StratifiedGroup { name: "{Char('A' + u8(i))}", items: lists[i] })
}

pub fn without_strata(groups: [StratifiedGroup]) -> List<Group> {
  groups.map(group => Group { name: group.name, items: group.items.map(each => each.item) })
}

// Returns each group's items in one stratum.
pub fn lists_in(groups: [StratifiedGroup], label: Str) -> List<List<Item>> {
  groups.map(group => group.items.filter(each => each.stratum == label).map(each => each.item))
}

pub fn in_one_stratum(groups: [StratifiedGroup], label: Str) -> List<StratifiedGroup> {
  lettered(without_strata(groups).map(group => in_stratum(label, group.items)))
}
