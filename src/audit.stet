// Audits every return in a batch.
import ./findings { Audit, FilledLine, Finding, PlacedReport, Portion, Shortfall, Totals }
import ./fit { best_fit }
import ./input { Report, Returns }
import ./money { Amount, Money }
import ./permitted { Table }
import ./placement { Filing, Income, Placement }
import ./refusal { Refusal }

// All that the office supplies.
pub data Batch { office: Table, returns: Returns, reports: List<Report> }

pub fn audit(batch: Batch) -> Audit {
  check_reports(batch, batch.reports)

  reports_by_return = batch.reports.group_by(report => report.return_id)
  returns = batch.returns.map((id, declared) => {
    audit_return(batch.office, id, declared, reports_by_return.get(id) else [])
  })

  totals = Totals {
    effective: returns.sum(finding => finding.totals.effective),
    placed: returns.sum(finding => finding.totals.placed),
    uncovered: returns.sum(finding => finding.totals.uncovered),
  }

  Audit { totals, returns }
}

// A gap in the office's own files must not look like a filer's shortfall. Every later sum is at
// most the total that's checked here.
fn check_reports(batch: Batch, reports: [Report]) {
  var total: Money = 0
  for report in reports {
    if not batch.returns.has(report.return_id) {
      fail report.refusal("there's no return {report.return_id}")
    }

    if batch.office.lines_for(report.category).is_empty() {
      fail report.refusal("the table permits no line for the category {report.category}")
    }

    total = total.checked_add(report.amount)
      else fail report.refusal("the reports add up to more than can be counted")
  }
}

fn audit_return(office: Table, id: Str, declared: Map<Text, Amount>, reports: [Report]) -> Finding {
  filing = Filing {
    reports: reports.map(report => Income { category: report.category, amount: report.amount }),
    declared,
  }

  best = best_fit(office, filing)
  totals = Totals {
    effective: filing.reports.sum(income => income.amount),
    placed: best.placement.shares.sum(share => share.amount),
    uncovered: best.uncovered,
  }

  lines = declared.map((line, amount) => {
    unused = best.placement.unused_on(line)
    FilledLine {
      line,
      declared: amount,
      absorbed: amount - unused,
      unused,
      is_in_table: office.has_line(line),
    }
  })

  shortfalls = best.shortfalls.map(group => Shortfall {
    reports: group.reports.map(at => reports[at].id),
    lines: group.lines,
    effective: group.reported,
    declared: group.declared,
    excess: group.excess(),
  })

  Finding { id, totals, reports: placed_reports(reports, best.placement), lines, shortfalls }
}

fn placed_reports(reports: [Report], placement: Placement) -> List<PlacedReport> {
  var rows = List<PlacedReport>()
  for at, report in reports {
    rows.push(PlacedReport {
      id: report.id,
      payer: report.payer,
      category: report.category,
      effective: report.amount,
      placed: [],
      uncovered: placement.uncovered[at],
    })
  }

  for share in placement.shares {
    rows[share.report].placed.push(Portion { line: share.line, amount: share.amount })
  }

  rows
}
