// The terms and lemmas that carry a batch's reports through the case files to the findings.
part of audit

spec fn holds_reports_of(
  return_id: Str,
  standing: Reports,
  amounts: Map<Text, Amount>,
  excluded: Set<Text>,
  reports: [Report],
) -> Bool {
  reports.all_distinct(report => report.id)
    and (every report in reports {
      not excluded.has(report.id) and is_effective_report(return_id, standing, amounts, report)
    })
    and every id, filed in standing {
      if filed.return_id == return_id and not excluded.has(id) {
        any report in reports { report.id == id }
      }
    }
}

spec fn is_effective_report(
  return_id: Str,
  standing: Reports,
  amounts: Map<Text, Amount>,
  report: Report,
) -> Bool {
  standing.get(report.id) is some(filed)
    and filed.return_id == return_id
    and report.payer == filed.payer
    and report.category == filed.category
    and amounts.get(report.id) == report.amount
}

spec fn counted_reports(
  standing: [Report],
  amounts: Map<Text, Amount>,
  rows: [Exclusion],
  return_id: Str,
) -> [Report] {
  standing.filter_map(filed => {
    if filed.return_id != return_id or is_excluded(rows, filed.id) { return none }
    Report { ..filed, amount: try amounts.get(filed.id) }
  })
}

spec fn cents_counted(amounts: Map<Text, Amount>, excluded: Set<Text>, id: Str) -> Int {
  if not excluded.has(id) and amounts.get(id) is some(amount) { amount.units } else { 0 }
}

spec fn have_same_filings(a: Map<Text, CaseFile>, b: Map<Text, CaseFile>) -> Bool {
  a.keys() == b.keys() and every id, case in a {
    b.get(id) is some(other)
      and identical(case.declared, other.declared)
      and case.reports == other.reports
  }
}

spec fn has_no_exclusions(cases: Map<Text, CaseFile>) -> Bool {
  every _, case in cases { case.excluded.is_empty() }
}

spec fn is_row_for(report: Report, row: PlacedReport) -> Bool {
  row.id == report.id
    and row.payer == report.payer
    and row.category == report.category
    and row.effective == report.amount
}

proof fn rows_are_effective(
  batch: Batch,
  standing: Reports,
  amounts: Map<Text, Amount>,
  excluded: Set<Text>,
  reports: [Report],
  finding: Finding,
) {
  require every id: Text {
    if is_corrected(batch.reports, id) {
      not standing.has(id)
    } else {
      standing.get(id) == batch.reports.get(id)
    }
  }

  require every id, report in standing {
    amounts.get(id) is some(left)
      and left.units == report.amount.units - cents_removed(batch.duplicates.rows, id)
  }

  require every id: Text { excluded.has(id) == is_excluded(batch.exclusions, id) }
  require holds_reports_of(finding.id, standing, amounts, excluded, reports)
  require finding.reports.size == reports.size,
    every at, row in finding.reports { is_row_for(reports[at], row) }
  claim rules.lists_effective_reports(batch, finding)
}

// Rule 12. Two batches differ only in their exclusions, and not in those of this return.
pub proof fn other_returns_keep_their_figures(one: Batch, other: Batch, at: Size) {
  require is_keyed_by_id(one.reports),
    identical(other, Batch { ..one, exclusions: other.exclusions })
  require at < one.returns.size
  require every _, filed in one.reports {
    if filed.return_id == one.returns.key_at(at) {
      is_excluded(one.exclusions, filed.id) == is_excluded(other.exclusions, filed.id)
    }
  }

  claim if audit(one) returns first and audit(other) returns second {
    have_same_figures(first.returns[at], second.returns[at])
  }

  spec id = one.returns.key_at(at)
  prove every a: CaseFile {
    every b: CaseFile {
      if identical(a.declared, b.declared) and a.reports == b.reports {
        if audit_return(one.office, id, a) returns first
            and audit_return(one.office, id, b) returns second {
          have_same_figures(first, second)
        }
      }
    }
  } by {
    notes_change_no_figure(one.office, id, a, b)
  }

  prove if corrections.standing(one.reports) returns kept {
    every left: Map<Text, Amount> {
      counted_reports(kept.values(), left, one.exclusions, id)
        == counted_reports(kept.values(), left, other.exclusions, id)
    }
  }
}

spec fn have_same_figures(a: Finding, b: Finding) -> Bool {
  a.totals == b.totals
    and a.reports == b.reports
    and a.lines == b.lines
    and a.shortfalls == b.shortfalls
}

proof fn notes_change_no_figure(office: Table, id: Str, a: CaseFile, b: CaseFile) {
  require identical(a.declared, b.declared), a.reports == b.reports
  claim if audit_return(office, id, a) returns first
      and audit_return(office, id, b) returns second {
    have_same_figures(first, second)
  }
}
