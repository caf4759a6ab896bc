// Lemmas about sums, for the proofs of the reports.

// If each row has the total of the items with its key, the rows add up to the total of the items.
pub proof fn by_keys<T: Exact, R: Exact, K: Exact>(
  items: [T],
  key: fn(T) -> K,
  amount: fn(T) -> Int,
  rows: [R],
  row_key: fn(R) -> K,
  total: fn(R) -> Int,
) {
  require rows.all_distinct(row_key)
  require every item in items {
    amount(item) == 0 or any row in rows { row_key(row) == key(item) }
  }

  require every row in rows {
    total(row) == items.sum(item => if key(item) == row_key(row) { amount(item) } else { 0 })
  }

  claim rows.sum(total) == items.sum(amount)

  // Each item is in exactly one row.
  prove every item in items {
    amount(item) == rows.sum(row => if key(item) == row_key(row) { amount(item) } else { 0 })
  } by {
    of_one_key(rows, row_key, key(item), amount(item))
  }

  sum_by_rows_or_columns(
    rows,
    items,
    (row, item) => if key(item) == row_key(row) { amount(item) } else { 0 },
    total,
    amount,
  )
}

pub proof fn of_one_key<R: Exact, K: Exact>(
  rows: [R],
  row_key: fn(R) -> K,
  wanted: K,
  amount: Int,
) {
  require rows.all_distinct(row_key)

  claim rows.sum(row => if wanted == row_key(row) { amount } else { 0 })
    == if any row in rows { row_key(row) == wanted } { amount } else { 0 }

  if rows.size > 0 { of_one_key(rows[..rows.size - 1], row_key, wanted, amount) }
}

// Two lists with no repeats have the same total, if whatever isn't in both counts for nothing.
pub proof fn over_either<T: Exact>(first: [T], second: [T], amount: fn(T) -> Int) {
  require first.all_distinct(item => item) and second.all_distinct(item => item)
  require every item in first { amount(item) == 0 or second.has(item) }
  require every item in second { amount(item) == 0 or first.has(item) }

  claim first.sum(amount) == second.sum(amount)

  prove every row in second {
    amount(row) == first.sum(item => if item == row { amount(item) } else { 0 })
  }

  by_keys(first, item => item, amount, second, row => row, amount)
}
