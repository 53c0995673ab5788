// Counts the items that are at risk at every moment.

part proofs/risk

must not panic

import sorted/numbers { sort_ints }

import ./items { Item }
import ./rising { is_rising }

// What happened at one time. `at_risk` includes the items that ended or were withdrawn then, and
// leaves out those that entered late then.
pub data Counts { time: Int, at_risk: Size, ended: Size, withdrawn: Size, entered_late: Size }

Counts is Ordered

// The number that are at risk just after this time.
pub fn Counts.remaining(self) -> Int { @at_risk - @ended - @withdrawn + @entered_late }

// It has a row for each time when an item exits or enters late, earliest first.
pub type RiskTable { pub readonly rows: List<Counts> }
  claim every j in 0..@rows.size {
    every i in 0..j { @rows[i].time < @rows[j].time }
  }
  claim every row in @rows {
    row.ended >= 0 and row.withdrawn >= 0 and row.ended + row.withdrawn <= row.at_risk
  }

// Whether each number is what counting the items one by one would give.
pub spec fn Counts.is_true_of(self, items: [Item]) -> Bool {
  @at_risk == items.count(item => item.is_at_risk(@time))
    and @ended == endings_at(items, @time)
    and @withdrawn == withdrawals_at(items, @time)
    and @entered_late == late_entries_at(items, @time)
}

spec fn endings_at(items: [Item], time: Int) -> Int {
  items.count(item => item.outcome is :ended(_) and item.exit == time)
}

spec fn withdrawals_at(items: [Item], time: Int) -> Int {
  items.count(item => item.outcome is :withdrawn and item.exit == time)
}

spec fn late_entries_at(items: [Item], time: Int) -> Int {
  items.count(item => item.entry > 0 and item.entry == time)
}

pub spec fn is_event_time(time: Int, items: [Item]) -> Bool {
  any item in items { item.exit == time or (item.entry > 0 and item.entry == time) }
}

pub spec fn has_exit_rows(table: RiskTable, items: [Item]) -> Bool {
  every item in items {
    any row in table.rows { row.time == item.exit }
  }
}

pub spec fn has_late_entry_rows(table: RiskTable, items: [Item]) -> Bool {
  every item in items {
    item.entry == 0 or any row in table.rows { row.time == item.entry }
  }
}

pub fn RiskTable.new(items: [Item]) -> RiskTable {
  spec table = result.rows

  claim every row in table { row.is_true_of(items) }

  // No exit or late entry is left out.
  claim has_exit_rows(result, items) and has_late_entry_rows(result, items)

  // Nor is there a row for any other time.
  claim every row in table { is_event_time(row.time, items) }

  // The counts reconcile, from the items that were there at the start until none is left.
  claim if table.first() is some(row) { row.at_risk == items.count(item => item.entry == 0) }
  claim every i in 1..table.size {
    table[i].at_risk
      == table[i - 1].at_risk
        - table[i - 1].ended
        - table[i - 1].withdrawn
        + table[i - 1].entered_late
  }

  claim if table.last() is some(row) {
    row.at_risk - row.ended - row.withdrawn + row.entered_late == 0
  }

  times = event_times(items)
  ended = tally(times, ending_times(items))
  withdrawn = tally(times, withdrawal_times(items))
  entered_late = tally(times, late_entry_times(items))

  var rows = List<Counts>(), at_risk = items.count(item => item.entry == 0)
  for i, time in times {
    invariant rows.size == i
    invariant i == 0 or at_risk == rows[i - 1].remaining()
    invariant every j in 0..i { rows[j].time == times[j] and rows[j].is_true_of(items) }
    invariant at_risk
      == if i == 0 {
        items.count(item => item.entry == 0)
      } else {
        at_risk_after(items, times[i - 1])
      }

    proof nothing_changes_before(items, times, i, time)
    proof reconciles(items, time)
    row = Counts {
      time,
      at_risk,
      ended: ended[i],
      withdrawn: withdrawn[i],
      entered_late: entered_late[i],
    }

    at_risk = row.remaining()
    rows.push(row)
  }

  prove times.is_empty() or at_risk_after(items, times[times.size - 1]) == 0
  RiskTable { rows }
}

// Returns the counts for any time, whether or not it has a row.
pub fn RiskTable.at(self, time: Int) -> Counts {
  nobody = Counts { time, at_risk: 0, ended: 0, withdrawn: 0, entered_late: 0 }
  if time < 0 { return nobody }

  next = @rows.get(@rows.partition_point(row => row.time < time)) else return nobody
  if next.time == time { next } else { Counts { ..nobody, at_risk: next.at_risk } }
}

// The counts are right at every moment, and not only in the rows.
pub proof fn every_moment_is_counted(items: [Item], time: Int) {
  claim RiskTable(items).at(time).time == time
  claim RiskTable(items).at(time).is_true_of(items)

  between_rows(items, RiskTable(items), time)
}

// The order of the items doesn't matter.
pub proof fn table_ignores_order(items: [Item], shuffled: [Item]) {
  require is_permutation(items, shuffled)

  claim RiskTable(items).rows == RiskTable(shuffled).rows

  same_rows(items, shuffled, RiskTable(items), RiskTable(shuffled))
}

fn ending_times(items: [Item]) -> List<Int> {
  claim every time: Int {
    result.count(each => each == time) == endings_at(items, time)
  }

  items.filter(item => item.outcome is :ended(_)).map(item => item.exit)
}

fn withdrawal_times(items: [Item]) -> List<Int> {
  claim every time: Int {
    result.count(each => each == time) == withdrawals_at(items, time)
  }

  items.filter(item => item.outcome is :withdrawn).map(item => item.exit)
}

fn late_entry_times(items: [Item]) -> List<Int> {
  claim every time: Int {
    result.count(each => each == time) == late_entries_at(items, time)
  }

  items.filter(item => item.entry > 0).map(item => item.entry)
}

// Returns each time when an item exits or enters late, in rising order.
fn event_times(items: [Item]) -> List<Int> {
  claim are_event_times(result, items)
  claim every time in result { is_event_time(time, items) }

  var times =
    items.map(item => item.exit) + items.filter(item => item.entry > 0).map(item => item.entry)
  sort_ints(edit times)
  times.dedup()
  times
}

// Counts how many of the events fall on each of the times, which have to be in rising order.
fn tally(times: [Int], take events: List<Int>) -> List<Int> {
  proved require is_rising(times) and every event in events { times.has(event) }

  claim result.size == times.size
  claim every i, time in times { result[i] == (old events).count(event => event == time) }

  sort_ints(edit events)

  var counts = List<Int>(), next = 0
  for i, time in times {
    // The earlier times have their counts, and have used up just the events before `next`.
    invariant every j in 0..i { counts[j] == events.count(event => event == times[j]) }
    invariant every k in 0..events.size { (k < next) == (i > 0 and events[k] <= times[i - 1]) }

    first = next
    while next < events.size and events[next] == time {
      invariant first <= next <= events.size and every k in first..next { events[k] == time }

      next += 1
    }

    proof run_is_counted(events, first, next, time)
    counts.push(next - first)
  }

  counts
}
