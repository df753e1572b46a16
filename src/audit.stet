// Audits every return in a batch.
import ./corrections
import ./duplicates { effective_amounts }
import ./findings {
  Audit, FilledLine, Finding, PlacedReport, Portion, Removal, ReplacedReport, Shortfall, Totals,
}
import ./fit { Fit, best_fit, is_sound }
import ./input { Duplicate, Report, Reports, Returns }
import ./money { Amount, Money }
import ./permitted { Table }
import ./placement { Filing, Income, Placement, cents_absorbed, cents_placed }
import ./refusal { Refusal }
import ./rules
import ./shortfall { Group, cents_reported, is_accurate }

part proofs/audit

// All that the office supplies.
pub data Batch { office: Table, returns: Returns, reports: Reports, duplicates: List<Duplicate> }

// All that concerns one return. Its reports have their effective amounts.
data CaseFile {
  declared: Map<Text, Amount>,
  replaced: List<ReplacedReport> = [],
  removed: List<Removal> = [],
  reports: List<Report> = [],
}

pub fn audit(batch: Batch) -> Audit {
  returns = case_files(batch).map((id, case) => audit_return(batch.office, id, case))
  totals = Totals {
    effective: returns.sum(finding => finding.totals.effective),
    placed: returns.sum(finding => finding.totals.placed),
    uncovered: returns.sum(finding => finding.totals.uncovered),
  }

  Audit { totals, returns }
}

// Sorts the reports by return. A gap in the office's own files is refused here, so that it can't
// look like a filer's shortfall.
fn case_files(batch: Batch) -> Map<Text, CaseFile> {
  var cases = Map<Text, CaseFile>()
  for id, declared in batch.returns { cases[id] = CaseFile { declared } }

  standing = corrections.standing(batch.reports)
  amounts = effective_amounts(standing, batch.duplicates)

  var total: Money = 0  // No later sum is larger than this one.
  for id, report in standing {
    edit case =
      cases.get(report.return_id) else fail report.refusal("there's no return {report.return_id}")
    if batch.office.lines_for(report.category).is_empty() {
      fail report.refusal("the table permits no line for the category {report.category}")
    }

    total = total.checked_add(amounts[id])
      else fail report.refusal("the reports add up to more than can be counted")
    case.reports.push(Report { ..report, amount: amounts[id] })
  }

  for id, report in batch.reports {
    original = batch.reports[report.corrects else continue]
    edit case = cases.get(original.return_id) else continue  // That may be what was corrected.
    case.replaced.push(ReplacedReport {
      id: original.id,
      amount: original.amount,
      corrected_by: id,
    })
  }

  for duplicate in batch.duplicates {
    Duplicate { report, amount, also_in, document, .. } = duplicate
    cases[standing[report].return_id].removed.push(Removal { report, amount, also_in, document })
  }

  cases
}

fn audit_return(office: Table, id: Str, case: CaseFile) -> Finding {
  claim if case.reports.all_distinct(report => report.id) {
    rules.is_right(office, case.declared, result)
  }

  filing = Filing {
    reports: case.reports.map(report => Income {
      category: report.category,
      amount: report.amount,
    }),
    declared: case.declared,
  }

  best = best_fit(office, filing)
  totals = Totals {
    effective: filing.reports.sum(income => income.amount),
    placed: best.placement.shares.sum(share => share.amount),
    uncovered: best.uncovered,
  }

  lines = case.declared.map((line, amount) => {
    unused = best.placement.unused_on(line)
    FilledLine {
      line,
      declared: amount,
      absorbed: amount - unused,
      unused,
      is_in_table: office.has_line(line),
    }
  })

  shortfalls = best.shortfalls.map(group => Shortfall {
    reports: group.reports.map(at => case.reports[at].id),
    lines: group.lines,
    effective: group.reported,
    declared: group.declared,
    excess: group.excess(),
  })

  finding = Finding {
    id,
    totals,
    replaced: case.replaced,
    removed: case.removed,
    reports: placed_reports(case.reports, best.placement),
    lines,
    shortfalls,
  }

  prove if case.reports.all_distinct(report => report.id) {
    rules.has_true_shortfalls(office, case.declared, finding)
  } by {
    named_groups_are_true(office, filing, best, finding)
  }

  finding
}

spec fn is_row_for(report: Report, row: PlacedReport) -> Bool {
  row.id == report.id
    and row.payer == report.payer
    and row.category == report.category
    and row.effective == report.amount
}

fn placed_reports(reports: [Report], placement: Placement) -> List<PlacedReport> {
  claim result.size == reports.size
  claim every at, row in result {
    is_row_for(reports[at], row)
      and placement.uncovered.get(at) == row.uncovered
      and rules.cents_in_portions(row) == cents_placed(placement.shares, at)
      and every portion in row.placed {
        any share in placement.shares { share.report == at and share.line == portion.line }
      }
  }

  claim result.sum(row => rules.cents_in_portions(row))
    == placement.shares.sum(share => share.amount.units)
  claim every line: Text {
    rules.cents_on_line(result, line) == cents_absorbed(placement.shares, line)
  }

  var rows = List<PlacedReport>()
  for at, report in reports {
    rows.push(PlacedReport {
      id: report.id,
      payer: report.payer,
      category: report.category,
      effective: report.amount,
      placed: [],
      uncovered: placement.uncovered[at],
    })
  }

  for share in placement.shares {
    rows[share.report].placed.push(Portion { line: share.line, amount: share.amount })
  }

  rows
}
