// Why a curve is flat wherever nothing ends, and why earlier exits don't reach an outlook.

part of curve

proof fn is_flat_between(curve: Curve, earlier: Int, later: Int) {
  require earlier <= later
  require every row in curve.rows {
    row.counts.ended == 0 or not (earlier < row.counts.time <= later)
  }

  spec from = curve.rows.partition_point(row => row.counts.time <= earlier)
  spec to = curve.rows.partition_point(row => row.counts.time <= later)

  claim survival_before(curve.rows, to) == survival_before(curve.rows, from)

  is_flat_without_endings(curve, from, to)
}

proof fn is_flat_without_endings(curve: Curve, from: Int, to: Int) {
  require 0 <= from <= to <= curve.rows.size
  require every i in from..to { curve.rows[i].counts.ended == 0 }
  decreases to - from

  claim survival_before(curve.rows, to) == survival_before(curve.rows, from)

  if from < to { is_flat_without_endings(curve, from, to - 1) }
}

// Whether the table has the right counts for just the exits and late entries after the age.
spec fn is_table_after(table: [Counts], items: [Item], age: Int) -> Bool {
  (every j in 0..table.size {
    every i in 0..j { table[i].time < table[j].time }
  })
    and (every counts in table {
      0 < counts.time <= Int.max_value() - age
        and is_event_time(age + counts.time, items)
        and Counts { ..counts, time: age + counts.time }.is_true_of(items)
    })
    and (every item in items {
      item.exit <= age or any counts in table { age + counts.time == item.exit }
    })
    and (every item in items {
      item.entry <= age or any counts in table { age + counts.time == item.entry }
    })
}

proof fn later_counts_are_true(items: [Item], confidence: Confidence, age: Int) {
  require age >= 0

  claim is_table_after(Curve(items, confidence).counts_after(age), items, age)
}

proof fn same_later_counts(items: [Item], outlasting: [Item], confidence: Confidence, age: Int) {
  require age >= 0, identical(outlasting, items.filter(item => item.exit > age))

  spec a = Curve(items, confidence).counts_after(age)
  spec b = Curve(outlasting, confidence).counts_after(age)

  claim a == b

  later_counts_are_true(items, confidence, age)
  later_counts_are_true(outlasting, confidence, age)  // Each is right for its own items.
  same_tables_after(a, b, items, outlasting, age)
}

proof fn same_tables_after(a: [Counts], b: [Counts], items: [Item], outlasting: [Item], age: Int) {
  require age >= 0, identical(outlasting, items.filter(item => item.exit > age))
  require is_table_after(a, items, age), is_table_after(b, outlasting, age)

  claim a == b

  filter_is(items, item => item.exit > age)
  same_members_sorted(a.map(counts => counts.time), b.map(counts => counts.time), (x, y) => x < y)
  prove every i in 0..a.size { a[i] == b[i] } by {
    stays_true(Counts { ..a[i], time: age + a[i].time }, items, age)
  }
}

proof fn stays_true(counts: Counts, items: [Item], age: Int) {
  require counts.time > age, counts.is_true_of(items)

  claim counts.is_true_of(items.filter(item => item.exit > age))
}
