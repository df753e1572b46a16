// The terms and lemmas that carry what's known of a batch's rows over to its findings.
part of rules

spec fn has_keeper(batch: Batch, row: Duplicate) -> Bool {
  batch.reports.get(row.report) is some(repeat)
    and batch.reports.get(row.also_in) is some(keeper)
    and repeat.return_id == keeper.return_id
    and not is_corrected(batch.reports, row.also_in)
    and keeper.amount.units - cents_removed(batch.duplicates.rows, row.also_in) >= row.amount.units
    and (row.amount == 0
      or is_excluded(batch.exclusions, row.report)
      or not is_excluded(batch.exclusions, row.also_in))
}

proof fn keepers_are_listed(batch: Batch, findings: [Finding]) {
  require every finding in findings { lists_effective_reports(batch, finding) }
  require every row in batch.duplicates.rows { has_keeper(batch, row) }
  claim every finding in findings { keeps_its_payments(batch, finding) }
}
