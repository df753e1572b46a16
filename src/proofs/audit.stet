// The terms and lemmas that carry a batch's reports over to the findings.
part of audit

spec fn cents_counted(amounts: Map<Text, Amount>, excluded: Set<Text>, id: Str) -> Int {
  if not excluded.has(id) and amounts.get(id) is some(amount) { amount.units } else { 0 }
}

spec fn is_row_for(report: Report, row: PlacedReport) -> Bool {
  row.id == report.id
    and row.payer == report.payer
    and row.category == report.category
    and row.effective == report.amount
}

proof fn rows_are_effective(
  batch: Batch,
  standing: Reports,
  amounts: Map<Text, Amount>,
  excluded: Set<Text>,
  reports: [Report],
  finding: Finding,
) {
  require every id: Text {
    if is_corrected(batch.reports, id) {
      not standing.has(id)
    } else {
      standing.get(id) == batch.reports.get(id)
    }
  }

  require is_keyed_by_id(standing), has_what_is_left(standing, batch.duplicates.rows, amounts)
  require every id: Text { excluded.has(id) == is_excluded(batch.exclusions, id) }
  require reports == counted_reports(standing.values(), amounts, excluded, finding.id)
  require finding.reports.size == reports.size,
    every at, row in finding.reports { is_row_for(reports[at], row) }
  claim rules.lists_effective_reports(batch, finding)

  counted_once(standing.values(), amounts, excluded, finding.id)
}

proof fn counted_once(
  standing: [Report],
  amounts: Map<Text, Amount>,
  excluded: Set<Text>,
  id: Str,
) {
  require standing.all_distinct(report => report.id)
  claim counted_reports(standing, amounts, excluded, id).all_distinct(report => report.id)

  if standing.size > 0 {
    counted_once(standing[..standing.size - 1], amounts, excluded, id)
  }
}

proof fn is_right_by_figures(office: Table, declared: Map<Text, Amount>, a: Finding, b: Finding) {
  require have_same_figures(a, b), rules.is_right(office, declared, b)
  claim rules.is_right(office, declared, a)
}

// Rule 12. Two batches differ only in their exclusions, and not in those of this return.
pub proof fn other_returns_keep_their_figures(one: Batch, other: Batch, at: Size) {
  require is_keyed_by_id(one.reports),
    identical(other, Batch { ..one, exclusions: other.exclusions })
  require at < one.returns.size
  require every _, filed in one.reports {
    if filed.return_id == one.returns.key_at(at) {
      is_excluded(one.exclusions, filed.id) == is_excluded(other.exclusions, filed.id)
    }
  }

  claim if audit(one) returns first and audit(other) returns second {
    have_same_figures(first.returns[at], second.returns[at])
  }

  spec id = one.returns.key_at(at)
  prove if corrections.standing(one.reports) returns kept
      and effective_amounts(kept, one.duplicates) returns left
      and excluded_ids(one, kept) returns ids
      and excluded_ids(other, kept) returns other_ids {
    counted_reports(kept.values(), left, ids, id)
      == counted_reports(kept.values(), left, other_ids, id)
  }
}

spec fn have_same_figures(a: Finding, b: Finding) -> Bool {
  a.totals == b.totals
    and a.reports == b.reports
    and a.lines == b.lines
    and a.shortfalls == b.shortfalls
}
