// Counts the items that are at risk at every moment.

import sorted/numbers { sort_ints }

import ./items { Item }

// What happened at one time. `at_risk` includes the items that ended or were withdrawn then, and
// leaves out those that entered late then.
pub data Counts { time: Int, at_risk: Int, ended: Int, withdrawn: Int, entered_late: Int }

// The number that are at risk just after this time.
pub fn Counts.remaining(self) -> Int { @at_risk - @ended - @withdrawn + @entered_late }

// It has a row for each time when an item exits or enters late, earliest first.
pub type RiskTable { pub readonly rows: List<Counts> }

pub fn RiskTable.new(items: [Item]) -> RiskTable {
  times = event_times(items)
  ended = tally(times, items.filter(item => item.outcome is :ended(_)).map(item => item.exit))
  withdrawn = tally(times, items.filter(item => item.outcome is :withdrawn).map(item => item.exit))
  entered_late = tally(times, items.filter(item => item.entry > 0).map(item => item.entry))

  var rows = List<Counts>(), at_risk = items.count(item => item.entry == 0)
  for i, time in times {
    row = Counts {
      time,
      at_risk,
      ended: ended[i],
      withdrawn: withdrawn[i],
      entered_late: entered_late[i],
    }

    at_risk = row.remaining()
    rows.push(row)
  }

  RiskTable { rows }
}

// Returns the counts for any time, whether or not it has a row.
pub fn RiskTable.at(self, time: Int) -> Counts {
  nobody = Counts { time, at_risk: 0, ended: 0, withdrawn: 0, entered_late: 0 }
  if time < 0 { return nobody }

  next = @rows.get(@rows.partition_point(row => row.time < time)) else return nobody
  if next.time == time { next } else { Counts { ..nobody, at_risk: next.at_risk } }
}

// Returns each time when an item exits or enters late, in rising order.
fn event_times(items: [Item]) -> List<Int> {
  var times =
    items.map(item => item.exit) + items.filter(item => item.entry > 0).map(item => item.entry)
  sort_ints(edit times)
  times.dedup()
  times
}

// Counts how many of the events fall on each of the times, which have to be in rising order.
fn tally(times: [Int], take events: List<Int>) -> List<Int> {
  sort_ints(edit events)

  var counts = List<Int>(), next = 0
  for time in times {
    first = next
    while next < events.size and events[next] == time { next += 1 }
    counts.push(next - first)
  }

  counts
}
