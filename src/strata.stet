// Sorts groups' items into strata, so that like is only compared with like.

must not panic

import ./items { Item }
import ./log_rank { Group }

// `stratum` is a label, such as a region. It's matched exactly, and empty text is a label too.
pub data StratifiedItem { stratum: Text, item: Item }

pub data StratifiedGroup { name: Text, items: List<StratifiedItem> }

// `groups` are those that have items here, with just those items, and `positions` says where each
// of them was given. Leaving out the rest keeps small strata cheap, however many groups there are.
pub data Stratum { label: Text, positions: List<Int> = [], groups: List<Group> = [] }

// Returns the strata in the order of their labels.
pub fn split_into_strata(groups: [StratifiedGroup]) -> List<Stratum> {
  var by_label = Map<Text, Stratum>()
  for position, group in groups {
    for label, labeled in group.items.group_by(each => each.stratum) {
      edit stratum = by_label.get_or_insert_by(label, () => Stratum { label })
      stratum.positions.push(position)
      stratum.groups.push(Group { name: group.name, items: labeled.map(each => each.item) })
    }
  }

  var strata = List<Stratum>()
  for _, stratum in take by_label { strata.push(stratum) }
  strata.sort_by(stratum => stratum.label[..])
  strata
}
