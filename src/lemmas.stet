// Facts about lists that the prover doesn't find by itself.

pub proof fn ids_stay_distinct<T: Exact, U: Exact>(
  rows: [T],
  f: fn(T) -> U?,
  old_id: fn(T) -> Text,
  new_id: fn(U) -> Text,
) {
  require rows.all_distinct(old_id)
  require every row in rows {
    if f(row) is some(kept) { new_id(kept) == old_id(row) }
  }

  claim rows.filter_map(f).all_distinct(new_id)

  if rows.size > 0 { ids_stay_distinct(rows[..rows.size - 1], f, old_id, new_id) }
}
