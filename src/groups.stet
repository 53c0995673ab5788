// A group of items, and which of its endings count. Comparisons and hazard ratios both start here.

must not panic

import ./items { Item }
import ./risk { RiskTable, has_exit_rows, has_late_entry_rows }

pub data Group { name: Text, items: List<Item> }

// Returns the items' table, in which an ending that doesn't count is a withdrawal.
internal fn counted_table(items: [Item], kind: Str?) -> RiskTable {
  claim counts_endings(result, items, kind)

  // Naming a kind takes no item out of the risk set, and moves nobody's entry.
  claim counts_at_risk(result, items)

  match kind {
    some(only) => RiskTable(items.map(item => item.counting_only(only)))
    none => RiskTable(items)
  }
}

// With no kind, every ending counts.
internal spec fn is_counted(item: Item, kind: Str?) -> Bool {
  item.outcome is :ended(own) and (kind is none or kind == own)
}

// Whether each row has the endings that count at its time, and each of those has a row.
internal spec fn counts_endings(table: RiskTable, items: [Item], kind: Str?) -> Bool {
  has_exit_rows(table, items) and every row in table.rows {
    row.ended == items.count(item => is_counted(item, kind) and item.exit == row.time)
  }
}

// Whether each row has the number at risk at its time, and each change in that number has a row.
internal spec fn counts_at_risk(table: RiskTable, items: [Item]) -> Bool {
  has_exit_rows(table, items) and has_late_entry_rows(table, items) and every row in table.rows {
    row.at_risk == items.count(item => item.is_at_risk(row.time))
  }
}
