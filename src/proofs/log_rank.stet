// Why a comparison counts each ending once.

part of log_rank

spec fn has_ending_times(times: [Int], table: RiskTable) -> Bool {
  every row in table.rows { row.ended == 0 or times.has(row.time) }
}

spec fn endings_among(items: [Item], kind: Str?, times: [Int]) -> Int {
  items.count(item => is_counted(item, kind) and times.has(item.exit))
}

proof fn one_more_time(table: RiskTable, items: [Item], kind: Str?, times: [Int], done: Int) {
  require counts_endings(table, items, kind), is_rising(times), 0 <= done < times.size
  require Int.min_value() <= times[done] <= Int.max_value()

  claim endings_among(items, kind, times[..done + 1])
    == endings_among(items, kind, times[..done]) + table.at(times[done]).ended
}

proof fn no_ending_is_missed(table: RiskTable, items: [Item], kind: Str?, times: [Int]) {
  require counts_endings(table, items, kind), has_ending_times(times, table)

  claim endings_among(items, kind, times) == items.count(item => is_counted(item, kind))
}
