fn times_at_risk(item: Item) -> List<Int> {
  [-1, 0, 1, 2, 3, 4, 5].filter(time => item.is_at_risk(time))
}

test "an item is at risk up to and including its exit, however it exits" {
  outcome = each(Outcome.withdrawn, Outcome.ended("broke"))
  expect times_at_risk(Item(0, 3, outcome)) == [0, 1, 2, 3]
  expect times_at_risk(Item(0, 0, outcome)) == [0]
}

test "a late item is at risk only after its entry" {
  expect times_at_risk(Item(2, 4, :withdrawn)) == [3, 4]
}

test "impossible times are refused" {
  expect Item(-1, 3, :withdrawn) fails :negative_time
  expect Item(0, -3, :withdrawn) fails :negative_time
  expect Item(4, 3, :withdrawn) fails :exit_before_entry
  expect Item(3, 3, :ended("broke")) fails :exit_at_late_entry
}
