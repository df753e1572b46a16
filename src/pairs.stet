// Each row of double reporting pairs two reports of one return, and has to agree with the rows
// before it. The first row that doesn't is refused.
import ./records { Duplicate, Duplicates, Report, Reports }

pub spec fn are_valid(standing: Reports, duplicates: Duplicates) -> Bool {
  rows = duplicates.rows
  (every row in rows { is_valid_pair(standing, row) })
    and (every at, _ in rows { not is_repeat(rows, at) })
    and if duplicates.names_payments {
      have_one_keeper(standing, rows)
    } else {
      have_own_pairs(rows)
    }
}

pub spec fn is_valid_pair(standing: Reports, row: Duplicate) -> Bool {
  row.report != row.also_in
    and standing.get(row.report) is some(one)
    and standing.get(row.also_in) is some(other)
    and one.return_id == other.return_id
}

// An earlier row has already taken this row's payment out of its report.
pub spec fn is_repeat(rows: [Duplicate], at: Int) -> Bool {
  0 <= at < rows.size and any earlier in rows[..at] {
    earlier.report == rows[at].report and earlier.payment == rows[at].payment
  }
}

// All the rows of a named payment have the same `also_in`.
pub spec fn have_one_keeper(standing: Reports, rows: [Duplicate]) -> Bool {
  every at, row in rows {
    every earlier in rows[..at] {
      if name_same_payment(standing, row, earlier) { row.also_in == earlier.also_in }
    }
  }
}

pub spec fn name_same_payment(standing: Reports, one: Duplicate, other: Duplicate) -> Bool {
  one.payment == other.payment
    and standing.get(one.report)?.return_id == standing.get(other.report)?.return_id
}

// Unless payments are named, a pair has one row, or an overlap that both payers documented would be
// removed twice.
pub spec fn have_own_pairs(rows: [Duplicate]) -> Bool {
  every at, row in rows {
    every earlier in rows[..at] {
      not (earlier.report == row.report and earlier.also_in == row.also_in)
        and not (earlier.report == row.also_in and earlier.also_in == row.report)
    }
  }
}

pub fn check(standing: Reports, duplicates: Duplicates) {
  claim succeeds == are_valid(standing, duplicates)

  if duplicates.names_payments {
    check_by_name(standing, duplicates.rows)
  } else {
    check_by_document(standing, duplicates.rows)
  }
}

fn check_by_name(standing: Reports, rows: [Duplicate]) {
  claim succeeds
    == ((every at, row in rows { is_valid_pair(standing, row) and not is_repeat(rows, at) })
      and have_one_keeper(standing, rows))

  repeat_at = first_repeat(rows)
  var stays_in = Map<(Str, Str), Str>()  // By return and payment.
  for at, row in rows {
    invariant every earlier in rows[..at] {
      standing.get(earlier.report) is some(report)
        and stays_in.get((report.return_id, earlier.payment)) == earlier.also_in
    }

    invariant every key, _ in stays_in {
      any earlier in rows[..at] {
        standing.get(earlier.report)?.return_id == key.0 and earlier.payment == key.1
      }
    }

    keeper = stays_in.get_or_insert((shared_return(standing, row), row.payment), row.also_in)
    if keeper != row.also_in {
      fail row.refusal(
        "the payment {row.payment} already stays in {keeper}, and all its rows need the same also_in"
      )
    }

    if repeat_at == at {
      fail row.refusal("the payment {row.payment} is already taken out of {row.report}")
    }
  }
}

fn check_by_document(standing: Reports, rows: [Duplicate]) {
  claim succeeds
    == ((every at, row in rows { is_valid_pair(standing, row) and not is_repeat(rows, at) })
      and have_own_pairs(rows))

  repeat_at = first_repeat(rows)
  var pairs = Set<(Str, Str)>()
  for at, row in rows {
    invariant every pair in pairs {
      any earlier in rows[..at] { earlier.report == pair.0 and earlier.also_in == pair.1 }
    }

    _ = shared_return(standing, row)
    if pairs.has((row.also_in, row.report)) or not pairs.add((row.report, row.also_in)) {
      fail row.refusal("{row.report} and {row.also_in} already have a row")
    }

    if repeat_at == at {
      fail row.refusal(
        "this document's payment is already taken out of {row.report}."
          + " Rows about different payments need different documents"
      )
    }
  }
}

// This refuses nothing itself, since an earlier row or the same one may have another fault.
fn first_repeat(rows: [Duplicate]) -> Size? {
  claim if result is some(at) { is_repeat(rows, at) }
  claim every at in 0..(result else rows.size) { not is_repeat(rows, at) }

  var taken_out = Set<(Str, Str)>()
  for at, row in rows {
    invariant every key in taken_out {
      any earlier in rows[..at] { earlier.report == key.0 and earlier.payment == key.1 }
    }

    if not taken_out.add((row.report, row.payment)) { return at }
  }

  none
}

// Returns the id of the return that both of the row's reports belong to.
fn shared_return(standing: Reports, row: Duplicate) -> Str {
  claim succeeds == is_valid_pair(standing, row)
  claim if succeeds { standing.get(row.report)?.return_id == result }

  one = named_report(standing, row, row.report)
  other = named_report(standing, row, row.also_in)
  if row.report == row.also_in { fail row.refusal("{one.id} can't repeat itself") }
  if one.return_id != other.return_id {
    fail row.refusal("{one.id} and {other.id} belong to different returns")
  }

  one.return_id
}

// Whether a correction has already taken the repeated money out is for the office to say.
fn named_report(standing: Reports, row: Duplicate, id: Str) -> read Report {
  standing.get(id) else fail row.refusal("there's no report {id}, or a correction replaced it")
}
