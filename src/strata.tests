import ./sample_builders { ended, in_stratum, withdrawn }

test "a stratum has just the groups with items there, and just those items" {
  a = in_stratum("south", [ended(1)])
    + in_stratum("north", [ended(2)])
    + in_stratum("south", [withdrawn(3)])

  strata = split_into_strata([
    StratifiedGroup { name: "a", items: a },
    StratifiedGroup { name: "empty", items: [] },
    StratifiedGroup { name: "a", items: in_stratum("north", [ended(4)]) },
  ])

  expect strata == [
    Stratum {
      label: "north",
      positions: [0, 2],
      groups: [Group { name: "a", items: [ended(2)] }, Group { name: "a", items: [ended(4)] }],
    },
    Stratum {
      label: "south",
      positions: [0],
      groups: [Group { name: "a", items: [ended(1), withdrawn(3)] }],
    },
  ]
}

test "labels are matched exactly, and put in the order of their bytes" {
  labels: List<Text> = ["", " ", "10", "9", "North", "e\u{301}", "north", "north ", "z", "\u{e9}"]
  items = labels.reversed().flat_map(label => in_stratum(label, [ended(1)]))
  strata = split_into_strata([StratifiedGroup { name: "a", items }])
  expect strata.map(stratum => stratum.label) == labels
}
