// Lemmas that count the leaders among a payment's reports.
part of links

pub spec fn distinct_count(names: [Str]) -> Int {
  claim min(1, names.size) <= result <= names.size

  last = names.last() else return 0
  earlier = names[..names.size - 1]
  distinct_count(earlier) + if earlier.has(last) { 0 } else { 1 }
}

proof fn renaming(names: [Str], renamed: [Str], from: Str, to: Str) {
  require from != to, renamed.size == names.size
  require every at, name in names {
    renamed[at] == if name == from { to } else { name }
  }

  claim distinct_count(renamed)
    == distinct_count(names) - if names.has(from) and names.has(to) { 1 } else { 0 }

  if names.size > 0 {
    renaming(names[..names.size - 1], renamed[..names.size - 1], from, to)
  }
}

// Each row between two holders leaves them with one leader fewer.
pub proof fn each_removal_merges(rows: [Duplicate], document: Str, holders: [Text]) {
  require not has_circle(rows)
  claim removal_count(rows, document, holders)
      + distinct_count(holders.map(id => leader(rows, document, id)))
    <= holders.size

  if rows.last() is some(last) {
    earlier = rows[..rows.size - 1]
    each_removal_merges(earlier, document, holders)
    if last.document == document {
      renaming(
        holders.map(id => leader(earlier, document, id)),
        holders.map(id => leader(rows, document, id)),
        leader(earlier, document, last.report),
        leader(earlier, document, last.also_in),
      )
    }
  }
}
