// A report has to keep enough for all the payments that are said to stay in it. Rows with one
// document are taken to be about one payment, and rows with different documents not to be.
import ./input { Duplicate }
import ./money { Amount, show }

part proofs/keepers

// The size of the payment that this document says stays in the report, which is its largest row.
pub spec fn cents_cited(rows: [Duplicate], id: Str, document: Str) -> Int {
  claim result >= 0
  claim every row in rows {
    if row.also_in == id and row.document == document { row.amount.units <= result }
  }

  last = rows.last() else return 0
  before = cents_cited(rows[..rows.size - 1], id, document)
  if last.also_in == id and last.document == document {
    max(before, last.amount.units)
  } else {
    before
  }
}

// No cent of the report has to stand for two payments.
pub spec fn has_room(rows: [Duplicate], id: Str, cents_kept: Int) -> Bool {
  every documents: List<Text> {
    if documents.all_distinct(document => document) {
      documents.sum(document => cents_cited(rows, id, document)) <= cents_kept
    }
  }
}

// The total of the payments that stay in the report. A row only adds what it has beyond the earlier
// rows with its document.
pub spec fn cents_held(rows: [Duplicate], id: Str) -> Int {
  claim result >= 0
  claim result == 0 or any row in rows { row.also_in == id }
  claim every document: Text { cents_cited(rows, id, document) <= result }

  last = rows.last() else return 0
  earlier = rows[..rows.size - 1]
  cents_held(earlier, id)
    + cents_cited(rows, id, last.document)
    - cents_cited(earlier, id, last.document)
}

pub proof fn held_is_enough(rows: [Duplicate], id: Str) {
  claim has_room(rows, id, cents_held(rows, id))

  prove every documents: List<Text> {
    if documents.all_distinct(document => document) {
      documents.sum(document => cents_cited(rows, id, document)) <= cents_held(rows, id)
    }
  } by {
    cited_is_held(rows, id, documents)
  }
}

// `kept` has what's left of each report after every removal.
pub fn check_room(rows: [Duplicate], kept: Map<Text, Amount>) {
  proved require every row in rows { kept.has(row.also_in) }
  claim succeeds == every row in rows { cents_held(rows, row.also_in) <= kept[row.also_in].units }

  var held = Map<Text, Amount>(), payments = Map<(Text, Text), Amount>()
  for at, row in rows {
    invariant every id: Text { (held.get(id) else 0).units == cents_held(rows[..at], id) }
    invariant every id: Text {
      every document: Text {
        (payments.get((id, document)) else 0).units == cents_cited(rows[..at], id, document)
      }
    }

    invariant every id, total in held { kept.get(id) is some(left) and total <= left }

    proof held_only_grows(rows, at + 1, row.also_in)
    edit total = held.get_or_insert(row.also_in, 0)
    edit payment = payments.get_or_insert((row.also_in, row.document), 0)
    if row.amount <= payment { continue }

    left = kept[row.also_in]
    more = row.amount - payment
    if more > left - total { fail row.refusal(no_room_message(row, left)) }
    total += more
    payment = row.amount
  }
}

fn no_room_message(row: Duplicate, left: Amount) -> Text {
  message = "{row.also_in} keeps only {show(left)}, so it can't hold this payment"
  if row.amount > left { return message }
  "{message} and those of other documents. Rows about one payment need the same document"
}
