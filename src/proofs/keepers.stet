// Lemmas on how each row adds to what a report holds.
part of keepers

proof fn held_only_grows(rows: [Duplicate], count: Int, id: Str) {
  require 0 <= count <= rows.size
  claim cents_held(rows[..count], id) <= cents_held(rows, id)

  if count < rows.size { held_only_grows(rows[..rows.size - 1], count, id) }
}

proof fn cited_is_held(rows: [Duplicate], id: Str, documents: [Text]) {
  require documents.all_distinct(document => document)
  claim documents.sum(document => cents_cited(rows, id, document)) <= cents_held(rows, id)

  if rows.size > 0 {
    cited_is_held(rows[..rows.size - 1], id, documents)
    last_row_adds_once(rows, id, documents)
  }
}

proof fn last_row_adds_once(rows: [Duplicate], id: Str, documents: [Text]) {
  require rows.size > 0, documents.all_distinct(document => document)

  spec earlier = rows[..rows.size - 1]
  spec cited = rows[rows.size - 1].document
  claim documents.sum(document => cents_cited(rows, id, document))
    == documents.sum(document => cents_cited(earlier, id, document))
      + if documents.has(cited) { cents_held(rows, id) - cents_held(earlier, id) } else { 0 }

  if documents.size > 0 {
    last_row_adds_once(rows, id, documents[..documents.size - 1])
  }
}
