// A report has to keep enough for all the payments that are said to stay in it.
import ./money { Amount, show }
import ./records { Duplicate, Duplicates }

part proofs/keepers

// The size of the payment of this name that stays in the report, which is its largest row.
pub spec fn cents_paid(rows: [Duplicate], id: Str, name: Str) -> Int {
  claim result >= 0
  claim every row in rows {
    if row.also_in == id and row.payment == name { row.amount.units <= result }
  }

  last = rows.last() else return 0
  before = cents_paid(rows[..rows.size - 1], id, name)
  if last.also_in == id and last.payment == name { max(before, last.amount.units) } else { before }
}

// No cent of the report has to stand for two payments.
pub spec fn has_room(rows: [Duplicate], id: Str, cents_kept: Int) -> Bool {
  every names: List<Text> {
    if names.all_distinct(name => name) {
      names.sum(name => cents_paid(rows, id, name)) <= cents_kept
    }
  }
}

// The total of the payments that stay in the report. A row only adds what it has beyond the earlier
// rows of its payment.
pub spec fn cents_held(rows: [Duplicate], id: Str) -> Int {
  claim result >= 0
  claim result == 0 or any row in rows { row.also_in == id }
  claim every name: Text { cents_paid(rows, id, name) <= result }
  claim every row in rows { row.also_in != id or row.amount.units <= result }

  last = rows.last() else return 0
  earlier = rows[..rows.size - 1]
  cents_held(earlier, id)
    + cents_paid(rows, id, last.payment)
    - cents_paid(earlier, id, last.payment)
}

pub proof fn held_is_enough(rows: [Duplicate], id: Str) {
  claim has_room(rows, id, cents_held(rows, id))

  prove every names: List<Text> {
    if names.all_distinct(name => name) {
      names.sum(name => cents_paid(rows, id, name)) <= cents_held(rows, id)
    }
  } by {
    paid_is_held(rows, id, names)
  }
}

// `kept` has what's left of each report after every removal.
pub fn check_room(duplicates: Duplicates, kept: Map<Text, Amount>) {
  proved require every row in duplicates.rows { kept.has(row.also_in) }
  claim succeeds == every row in duplicates.rows {
    cents_held(duplicates.rows, row.also_in) <= kept[row.also_in].units
  }

  rows = duplicates.rows
  var held = Map<Text, Amount>(), payments = Map<(Text, Text), Amount>()
  for at, row in rows {
    invariant every id: Text { (held.get(id) else 0).units == cents_held(rows[..at], id) }
    invariant every id: Text {
      every name: Text {
        (payments.get((id, name)) else 0).units == cents_paid(rows[..at], id, name)
      }
    }

    invariant every id, total in held { kept.get(id) is some(left) and total <= left }

    proof held_only_grows(rows, at + 1, row.also_in)
    edit total = held.get_or_insert(row.also_in, 0)
    edit payment = payments.get_or_insert((row.also_in, row.payment), 0)
    if row.amount <= payment { continue }

    left = kept[row.also_in]
    more = row.amount - payment
    if more > left - total {
      fail row.refusal(no_room_message(row, left, duplicates.names_payments))
    }

    total += more
    payment = row.amount
  }
}

fn no_room_message(row: Duplicate, left: Amount, is_named: Bool) -> Text {
  message = "{row.also_in} keeps only {show(left)}, so it can't hold this payment"
  if row.amount > left { return message }
  if is_named { return "{message} and the others that stay in it" }
  "{message} and those of other documents. Rows about one payment need the same document"
}
