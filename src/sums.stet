// Lemmas about sums, for the proofs of the reports.

// If each row has the total of the items with its key, the rows add up to the total of the items.
pub proof fn by_keys<T: Exact, R: Exact>(
  items: [T],
  key: fn(T) -> Int,
  amount: fn(T) -> Int,
  rows: [R],
  row_key: fn(R) -> Int,
  total: fn(R) -> Int,
) {
  require rows.all_distinct(row_key)
  require every item in items {
    amount(item) == 0 or any row in rows { row_key(row) == key(item) }
  }

  require every row in rows {
    total(row) == items.sum(item => if key(item) == row_key(row) { amount(item) } else { 0 })
  }

  claim rows.sum(total) == items.sum(amount)

  prove every item in items {
    amount(item) == rows.sum(row => if key(item) == row_key(row) { amount(item) } else { 0 })
  } by {
    of_one_key(rows, row_key, key(item), amount(item))
  }

  sum_by_rows_or_columns(
    rows,
    items,
    (row, item) => if key(item) == row_key(row) { amount(item) } else { 0 },
    total,
    amount,
  )
}

pub proof fn of_one_key<R: Exact>(rows: [R], row_key: fn(R) -> Int, wanted: Int, amount: Int) {
  require rows.all_distinct(row_key)

  claim rows.sum(row => if wanted == row_key(row) { amount } else { 0 })
    == if any row in rows { row_key(row) == wanted } { amount } else { 0 }

  if rows.size > 0 { of_one_key(rows[..rows.size - 1], row_key, wanted, amount) }
}
