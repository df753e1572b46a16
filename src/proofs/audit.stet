// The terms and lemmas that carry a batch's reports over to the findings.
part of audit

spec fn cents_counted(amounts: Map<Text, Amount>, excluded: Set<Text>, id: Str) -> Int {
  if not excluded.has(id) and amounts.get(id) is some(amount) { amount.units } else { 0 }
}

spec fn is_row_for(report: Report, row: PlacedReport) -> Bool {
  row.id == report.id
    and row.payer == report.payer
    and row.category == report.category
    and row.effective == report.amount
}

proof fn rows_are_effective(
  batch: Batch,
  standing: Reports,
  amounts: Map<Text, Amount>,
  excluded: Set<Text>,
  reports: [Report],
  finding: Finding,
) {
  require every id: Text {
    if is_corrected(batch.reports, id) {
      not standing.has(id)
    } else {
      standing.get(id) == batch.reports.get(id)
    }
  }

  require is_keyed_by_id(standing), has_what_is_left(standing, batch.duplicates.rows, amounts)
  require every id: Text { excluded.has(id) == is_excluded(batch.exclusions, id) }
  require reports == counted_reports(standing.values(), amounts, excluded, finding.id)
  require finding.reports.size == reports.size,
    every at, row in finding.reports { is_row_for(reports[at], row) }
  claim rules.lists_effective_reports(batch, finding)

  counted_once(standing.values(), amounts, excluded, finding.id)
}

proof fn counted_once(
  standing: [Report],
  amounts: Map<Text, Amount>,
  excluded: Set<Text>,
  id: Str,
) {
  require standing.all_distinct(report => report.id)
  claim counted_reports(standing, amounts, excluded, id).all_distinct(report => report.id)

  if standing.size > 0 {
    counted_once(standing[..standing.size - 1], amounts, excluded, id)
  }
}

proof fn is_right_by_figures(office: Table, declared: Map<Text, Amount>, a: Finding, b: Finding) {
  require have_same_figures(a, b), rules.is_right(office, declared, b)
  claim rules.is_right(office, declared, a)
}
