// A report that an examiner excludes counts for nothing.
import ./input { Batch, Reports }

// Returns the ids of the excluded reports, all of which are standing.
pub fn excluded_ids(batch: Batch, standing: Reports) -> Set<Text> {
  var excluded = Set<Text>()
  for exclusion in batch.exclusions {
    id = exclusion.report
    if not batch.reports.has(id) { fail exclusion.refusal("there's no report {id}") }
    if not standing.has(id) {
      fail exclusion.refusal("{id} has been replaced, so look at its correction")
    }

    if not excluded.add(id) { fail exclusion.refusal("{id} is already excluded") }
  }

  excluded
}
