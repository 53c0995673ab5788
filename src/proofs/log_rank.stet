// Why a comparison counts each ending once, and its indexes are in range.

part of log_rank

// Whether each row has the endings that count at its time, and each of those has a row.
internal spec fn counts_endings(table: RiskTable, items: [Item], kind: Str?) -> Bool {
  (every row in table.rows {
    row.ended == items.count(item => is_counted(item, kind) and item.exit == row.time)
  })
    and every item in items {
      any row in table.rows { row.time == item.exit }
    }
}

spec fn has_ending_times(times: [Int], table: RiskTable) -> Bool {
  every row in table.rows { row.ended == 0 or times.has(row.time) }
}

spec fn endings_among(items: [Item], kind: Str?, times: [Int]) -> Int {
  items.count(item => is_counted(item, kind) and times.has(item.exit))
}

proof fn one_more_time(table: RiskTable, items: [Item], kind: Str?, times: [Int], done: Int) {
  require counts_endings(table, items, kind), is_rising(times), 0 <= done < times.size
  require Int.min_value() <= times[done] <= Int.max_value()

  claim endings_among(items, kind, times[..done + 1])
    == endings_among(items, kind, times[..done]) + table.at(times[done]).ended
}

proof fn no_ending_is_missed(table: RiskTable, items: [Item], kind: Str?, times: [Int]) {
  require counts_endings(table, items, kind), has_ending_times(times, table)

  claim endings_among(items, kind, times) == items.count(item => is_counted(item, kind))
}
