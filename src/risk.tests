import ./sample_builders { ended, withdrawn }
import ./sample_generators { Sketch, horizon, items_of }

test "an item withdrawn at an ending's time still counts as at risk" {
  expect RiskTable([withdrawn(5), ended(5), ended(8)]).rows == [
    Counts { time: 5, at_risk: 3, ended: 1, withdrawn: 1, entered_late: 0 },
    Counts { time: 8, at_risk: 1, ended: 1, withdrawn: 0, entered_late: 0 },
  ]
}

test "an item that enters at an ending's time joins after it" {
  expect RiskTable([ended(0), ended(5), Item(5, 9, :withdrawn)]).rows == [
    Counts { time: 0, at_risk: 2, ended: 1, withdrawn: 0, entered_late: 0 },
    Counts { time: 5, at_risk: 1, ended: 1, withdrawn: 0, entered_late: 1 },
    Counts { time: 9, at_risk: 1, ended: 0, withdrawn: 1, entered_late: 0 },
  ]
}

test "with no items, nobody is ever at risk" {
  table = RiskTable([])
  expect table.rows.is_empty() and table.at(0).at_risk == 0
}

test "the largest times are counted like any others" {
  last = Int.max_value()
  table = RiskTable([Item(last - 1, last, :ended("broke")), withdrawn(last)])
  expect table.at(last - 1).at_risk == 1 and table.at(last).at_risk == 2
  expect table.at(Int.min_value()).at_risk == 0
}

test "the counts match a roll call at every moment" (sketches: List<Sketch>) {
  items = items_of(sketches)
  table = RiskTable(items)

  var present = items.filter(item => item.entry == 0), rows = List<Counts>()
  for time in 0..horizon {
    leaving = present.filter(item => item.exit == time)
    joining = items.filter(item => time > 0 and item.entry == time)
    counts = Counts {
      time,
      at_risk: present.size,
      ended: leaving.count(item => item.outcome is :ended(_)),
      withdrawn: leaving.count(item => item.outcome is :withdrawn),
      entered_late: joining.size,
    }

    expect table.at(time) == counts
    if leaving.size + joining.size > 0 { rows.push(counts) }
    present = present.filter(item => item.exit != time) + joining
  }

  expect table.rows == rows
}

test "any counts that a caller can build have a number remaining" (counts: Counts) {
  expect counts.remaining() + counts.ended + counts.withdrawn
    == counts.at_risk + counts.entered_late
}
