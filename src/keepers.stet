// A report has to keep enough for all the payments that are said to stay in it. Rows with one
// document are taken to be about one payment, and rows with different documents not to be.
import ./input { Duplicate }

// The size of the payment that this document says stays in the report, which is its largest row.
pub spec fn cents_cited(rows: [Duplicate], id: Str, document: Str) -> Int {
  claim result >= 0
  claim every row in rows {
    if row.also_in == id and row.document == document { row.amount.units <= result }
  }

  last = rows.last() else return 0
  before = cents_cited(rows[..rows.size - 1], id, document)
  if last.also_in == id and last.document == document {
    max(before, last.amount.units)
  } else {
    before
  }
}

// No cent of the report has to stand for two payments.
pub spec fn has_room(rows: [Duplicate], id: Str, cents_kept: Int) -> Bool {
  every documents: List<Text> {
    if documents.all_distinct(document => document) {
      documents.sum(document => cents_cited(rows, id, document)) <= cents_kept
    }
  }
}
