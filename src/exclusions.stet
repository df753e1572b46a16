// A report that an examiner excludes counts for nothing.
import ./money { show }
import ./records { Batch, Duplicate, Exclusion, Report, Reports }

pub spec fn is_excluded(exclusions: [Exclusion], id: Str) -> Bool {
  any exclusion in exclusions { exclusion.report == id }
}

// The rows that are accepted. Each names a standing report of its own, and says nothing of it that
// its payer didn't. No report that counts has money taken out for one that doesn't.
pub spec fn are_valid(batch: Batch, standing: Reports) -> Bool {
  (every at, exclusion in batch.exclusions {
    standing.get(exclusion.report) is some(filed)
      and (exclusion.amount is none or exclusion.amount == filed.amount)
      and (exclusion.return_id is none or exclusion.return_id == filed.return_id)
      and not is_excluded(batch.exclusions[..at], exclusion.report)
  })
    and every duplicate in batch.duplicates.rows {
      if duplicate.amount > 0 and not is_excluded(batch.exclusions, duplicate.report) {
        not is_excluded(batch.exclusions, duplicate.also_in)
      }
    }
}

// Returns the ids of the excluded reports, all of which are standing.
pub fn excluded_ids(batch: Batch, standing: Reports) -> Set<Text> {
  proved require every id, _ in standing { batch.reports.has(id) }
  claim succeeds == are_valid(batch, standing)
  claim if succeeds {
    every id: Text { result.has(id) == is_excluded(batch.exclusions, id) }
  }

  var excluded = Set<Text>()
  for exclusion in batch.exclusions {
    id = exclusion.report
    if not batch.reports.has(id) { fail exclusion.refusal("there's no report {id}") }
    filed = standing.get(id)
      else fail exclusion.refusal("{id} has been replaced, so look at its correction")
    check_as_filed(exclusion, filed)
    if not excluded.add(id) { fail exclusion.refusal("{id} is already excluded") }
  }

  check_keepers(batch.duplicates.rows, excluded)
  excluded
}

// The amount is the payer's, before any double reporting is taken out of it.
fn check_as_filed(exclusion: Exclusion, filed: Report) {
  if exclusion.return_id is some(return_id) and return_id != filed.return_id {
    fail exclusion.refusal("{filed.id} is a report for {filed.return_id}, and not for {return_id}")
  }

  if exclusion.amount is some(amount) and amount != filed.amount {
    amounts = "{show(filed.amount)} and not {show(amount)}"
    fail exclusion.refusal(
      "{filed.id} was filed for {amounts}, and a report is only excluded whole"
    )
  }
}

// A payment that's taken out of a report that counts would be lost with an excluded `also_in`.
// Whether it's the filer's money after all is for the office to say.
fn check_keepers(duplicates: [Duplicate], excluded: Set<Text>) {
  claim fails == any row in duplicates {
    row.amount > 0 and excluded.has(row.also_in) and not excluded.has(row.report)
  }

  for duplicate in duplicates {
    Duplicate { report, also_in, amount, .. } = duplicate
    if amount > 0 and excluded.has(also_in) and not excluded.has(report) {
      fail duplicate.refusal(
        "{also_in} is excluded, so it can't keep a payment of {report}. Restate or remove this row"
      )
    }
  }
}
