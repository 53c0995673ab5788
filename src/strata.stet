// Sorts groups' items into strata, so that like is only compared with like.

import ./groups { Group }
import ./items { Item }
import ./rising { is_rising }

// `stratum` is a label, such as a region. It's matched exactly, and empty text is a label too.
pub data StratifiedItem { stratum: Text, item: Item }

pub data StratifiedGroup { name: Text, items: List<StratifiedItem> }

// `groups` are those that have items here, with just those items, and `positions` says where each
// of them was given. Leaving out the rest keeps small strata cheap, however many groups there are.
pub data Stratum { label: Text, positions: List<Int> = [], groups: List<Group> = [] }

pub spec fn StratifiedGroup.items_in(self, label: Str) -> [Item] {
  @items.filter(each => each.stratum == label).map(each => each.item)
}

pub spec fn StratifiedGroup.is_in(self, label: Str) -> Bool {
  any each in @items { each.stratum == label }
}

// Whether it has each item with its label, in the right group, and no other item.
pub spec fn Stratum.is_part_of(self, groups: [StratifiedGroup]) -> Bool {
  @positions.size == @groups.size
    and @positions.size > 0
    and is_rising(@positions)
    and (every i, position in @positions {
      0 <= position < groups.size
        and groups[position].is_in(@label)
        and @groups[i].name == groups[position].name
        and @groups[i].items == groups[position].items_in(@label)
    })
    and every position, group in groups { not group.is_in(@label) or @positions.has(position) }
}

pub spec fn has_every_label(strata: [Stratum], groups: [StratifiedGroup]) -> Bool {
  every group in groups {
    every each in group.items {
      any stratum in strata { stratum.label == each.stratum }
    }
  }
}

// Returns the strata in the order of their labels.
pub fn split_into_strata(groups: [StratifiedGroup]) -> List<Stratum> {
  claim every stratum in result { stratum.is_part_of(groups) }
  claim every j in 0..result.size {
    every i in 0..j { result[i].label < result[j].label }
  }

  claim has_every_label(result, groups)

  var strata = strata_by_label(groups).values()
  strata.sort_by(stratum => stratum.label[..])
  strata
}

fn strata_by_label(groups: [StratifiedGroup]) -> Map<Text, Stratum> {
  claim every label, stratum in result { stratum.label == label and stratum.is_part_of(groups) }
  claim every group in groups {
    every each in group.items { result.has(each.stratum) }
  }

  var by_label = Map<Text, Stratum>()
  for position, group in groups {
    invariant every label, stratum in by_label {
      stratum.label == label and stratum.is_part_of(groups[..position])
    }

    invariant every earlier in groups[..position] {
      every each in earlier.items { by_label.has(each.stratum) }
    }

    own = group.items.group_by(each => each.stratum)
    for label, labeled in own {
      invariant every known, stratum in by_label {
        stratum.label == known
          and stratum.is_part_of(groups[..if _rest.has(known) { position } else { position + 1 }])
      }

      invariant every earlier in groups[..position] {
        every each in earlier.items { by_label.has(each.stratum) }
      }

      invariant every each in group.items { _rest.has(each.stratum) or by_label.has(each.stratum) }

      edit stratum = by_label.get_or_insert_by(label, () => Stratum { label })
      stratum.positions.push(position)
      stratum.groups.push(Group { name: group.name, items: labeled.map(each => each.item) })
    }
  }

  by_label
}
