// Lemmas on how each row adds to what a report holds.
part of keepers

proof fn held_only_grows(rows: [Duplicate], count: Int, id: Str) {
  require 0 <= count <= rows.size
  claim cents_held(rows[..count], id) <= cents_held(rows, id)

  if count < rows.size { held_only_grows(rows[..rows.size - 1], count, id) }
}

proof fn paid_is_held(rows: [Duplicate], id: Str, names: [Text]) {
  require names.all_distinct(name => name)
  claim names.sum(name => cents_paid(rows, id, name)) <= cents_held(rows, id)

  if rows.size > 0 {
    paid_is_held(rows[..rows.size - 1], id, names)
    last_row_adds_once(rows, id, names)
  }
}

proof fn last_row_adds_once(rows: [Duplicate], id: Str, names: [Text]) {
  require rows.size > 0, names.all_distinct(name => name)

  spec earlier = rows[..rows.size - 1]
  spec last = rows[rows.size - 1]
  claim names.sum(name => cents_paid(rows, id, name))
    == names.sum(name => cents_paid(earlier, id, name))
      + if names.has(last.payment) { cents_held(rows, id) - cents_held(earlier, id) } else { 0 }

  if names.size > 0 { last_row_adds_once(rows, id, names[..names.size - 1]) }
}
