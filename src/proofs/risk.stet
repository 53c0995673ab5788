// Why the risk table's running count is right.
//
// The lemmas that the code calls say that `time` fits in an Int. The prover infers that here, but
// not when it proves them again for a program that imports the package.

part of risk

spec fn are_event_times(times: [Int], items: [Item]) -> Bool {
  is_rising(times) and (every time in times { time >= 0 }) and every item in items {
    times.has(item.exit) and (item.entry == 0 or times.has(item.entry))
  }
}

spec fn at_risk_after(items: [Item], time: Int) -> Int {
  items.count(item => item.entry <= time < item.exit)
}

proof fn reconciles(items: [Item], time: Int) {
  require 0 <= time <= Int.max_value()

  spec at_risk = items.count(item => item.is_at_risk(time))
  spec exits = endings_at(items, time) + withdrawals_at(items, time)

  claim exits <= at_risk
  claim at_risk_after(items, time) == at_risk - exits + late_entries_at(items, time)
}

// Nobody comes or goes between two event times, or before the first, or after the last.
proof fn nothing_changes_before(items: [Item], times: [Int], next: Int, time: Int) {
  require are_event_times(times, items), 0 <= next <= times.size, 0 <= time <= Int.max_value()
  require next == 0 or times[next - 1] < time
  require next == times.size or time <= times[next]

  claim items.count(item => item.is_at_risk(time))
    == if next == 0 {
      items.count(item => item.entry == 0)
    } else {
      at_risk_after(items, times[next - 1])
    }
}

proof fn run_is_counted(events: [Int], from: Int, to: Int, time: Int) {
  require 0 <= from <= to <= events.size
  require every k in 0..events.size { (events[k] == time) == (from <= k < to) }

  claim events.count(event => event == time) == to - from
}

proof fn between_rows(items: [Item], table: RiskTable, time: Int) {
  require every row in table.rows { row.is_true_of(items) }
  require has_exit_rows(table, items), has_late_entry_rows(table, items)

  claim table.at(time).is_true_of(items)

  spec next = table.rows.partition_point(row => row.time < time)
  if time >= 0 and next < table.rows.size {
    spec until = table.rows[next].time
    prove every item in items {
      not (time <= item.exit < until) and (item.entry == 0 or not (time <= item.entry < until))
    }
  }
}

spec fn is_table_of(table: RiskTable, items: [Item]) -> Bool {
  (every row in table.rows { row.is_true_of(items) and is_event_time(row.time, items) })
    and are_event_times(table.rows.map(row => row.time), items)
}

proof fn same_rows(items: [Item], shuffled: [Item], a: RiskTable, b: RiskTable) {
  require is_permutation(items, shuffled), is_table_of(a, items), is_table_of(b, shuffled)

  claim a.rows == b.rows

  spec a_times = a.rows.map(row => row.time)
  spec b_times = b.rows.map(row => row.time)
  same_members_sorted(a_times, b_times, (x, y) => x < y)
}
