// A report that an examiner excludes counts for nothing.
import ./input { Batch, Duplicate, Reports }

// Returns the ids of the excluded reports, all of which are standing.
pub fn excluded_ids(batch: Batch, standing: Reports) -> Set<Text> {
  var excluded = Set<Text>()
  for exclusion in batch.exclusions {
    id = exclusion.report
    if not batch.reports.has(id) { fail exclusion.refusal("there's no report {id}") }
    if not standing.has(id) {
      fail exclusion.refusal("{id} has been replaced, so look at its correction")
    }

    if not excluded.add(id) { fail exclusion.refusal("{id} is already excluded") }
  }

  check_keepers(batch.duplicates, excluded)
  excluded
}

// A payment that's taken out of a report that counts would be lost with an excluded `also_in`.
// Whether it's the filer's money after all is for the office to say.
fn check_keepers(duplicates: [Duplicate], excluded: Set<Text>) {
  for duplicate in duplicates {
    Duplicate { report, also_in, amount, .. } = duplicate
    if amount > 0 and excluded.has(also_in) and not excluded.has(report) {
      fail duplicate.refusal(
        "{also_in} is excluded, so it can't keep a payment of {report}. Restate or remove this row"
      )
    }
  }
}
