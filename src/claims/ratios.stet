// What the ratios' claims mean, in terms of the items alone.

part of ratios

// Whether each group has its own line, in order, with the sort of ratio that its items call for.
pub spec fn are_ratios_of(
  ratios: [GroupRatio],
  groups: [Group],
  reference: Int,
  kind: Str?,
) -> Bool {
  0 <= reference < groups.size and ratios.size == groups.size and every i, group in groups {
    ratios[i].name == group.name
      and if i == reference {
        ratios[i].is_reference()
      } else {
        ratios[i].follows_from(
          ends_beside(group.items, groups[reference].items, kind),
          ends_beside(groups[reference].items, group.items, kind),
        )
      }
  }
}

// The same, where an ending only counts beside an item of its own stratum.
pub spec fn are_stratified_ratios_of(
  ratios: [GroupRatio],
  groups: [StratifiedGroup],
  reference: Int,
  kind: Str?,
) -> Bool {
  0 <= reference < groups.size and ratios.size == groups.size and every i, group in groups {
    ratios[i].name == group.name
      and if i == reference {
        ratios[i].is_reference()
      } else {
        ratios[i].follows_from(
          ends_beside_in_stratum(group, groups[reference], kind),
          ends_beside_in_stratum(groups[reference], group, kind),
        )
      }
  }
}

spec fn GroupRatio.is_reference(self) -> Bool { @ratio == :finite(1.0) and @interval is none }

// The arguments say which of the two groups had an ending while the other was at risk.
spec fn GroupRatio.follows_from(self, group_ends: Bool, reference_ends: Bool) -> Bool {
  is_right_sort = match @ratio {
    :finite(value) =>
      reference_ends and value.is_finite() and value >= 0.0 and (value > 0.0) == group_ends
    :unbounded => group_ends and not reference_ends
    :unknown => not group_ends and not reference_ends
  }

  is_right_sort
    and if @interval is some(edges) { group_ends and reference_ends and edges.high.is_finite() }
}

spec fn ends_beside(items: [Item], others: [Item], kind: Str?) -> Bool {
  any item in items {
    is_counted(item, kind) and any other in others { other.is_at_risk(item.exit) }
  }
}

spec fn ends_beside_in_stratum(
  group: StratifiedGroup,
  others: StratifiedGroup,
  kind: Str?,
) -> Bool {
  any each in group.items {
    is_counted(each.item, kind) and any other in others.items {
      other.stratum == each.stratum and other.item.is_at_risk(each.item.exit)
    }
  }
}
