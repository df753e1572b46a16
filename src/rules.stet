// The rules of NOTES.md, said of an audit as it's printed. Nothing here is run.
import ./corrections { is_corrected }
import ./duplicates { cents_effective, cents_removed }
import ./exclusions { is_excluded }
import ./findings { Audit, ExcludedReport, Finding, PlacedReport }
import ./money { Amount }
import ./permitted { Table }
import ./placement { Filing, Income, Share, is_permitted }
import ./records { Batch, Exclusion, Report, Reports }
import ./shortfall { cents_uncovered }
import ./unexplained { UnexplainedGroup }

// Each standing report has a return and a permitted line, and the total of those that aren't
// excluded can be counted.
pub spec fn can_be_audited(batch: Batch, standing: Reports) -> Bool {
  duplicates.are_valid(standing, batch.duplicates)
    and exclusions.are_valid(batch, standing)
    and (every _, report in standing { has_return_and_line(batch, report) })
    and standing.keys().sum(id => {
      if is_excluded(batch.exclusions, id) {
        0
      } else {
        cents_effective(standing, batch.duplicates.rows, id)
      }
    }) <= Int.max_value()
}

pub spec fn has_return_and_line(batch: Batch, report: Report) -> Bool {
  batch.returns.has(report.return_id) and batch.office.lines_for(report.category).size > 0
}

// Each return has one finding, in the order of the file, and no standing report is left out.
pub spec fn is_right_audit(batch: Batch, outcome: Audit) -> Bool {
  findings = outcome.returns
  findings.size == batch.returns.size
    and (every at, finding in findings {
      finding.id == batch.returns.key_at(at)
        and lists_effective_reports(batch, finding)
        and finding.excluded == excluded_reports(batch.reports, batch.exclusions, finding.id)
        and is_right(batch.office, batch.returns.value_at(at), finding)
    })
    and (every id, filed in batch.reports {
      is_corrected(batch.reports, id) or batch.returns.has(filed.return_id)
    })
    and outcome.totals.effective.units == findings.sum(finding => finding.totals.effective.units)
    and outcome.totals.placed.units == findings.sum(finding => finding.totals.placed.units)
    and outcome.totals.uncovered.units == findings.sum(finding => finding.totals.uncovered.units)
}

// Rules 5, 6 and 10. The finding has each report of its return once, unless it's corrected or
// excluded, and no other. Each is as it was filed, less the double reporting that's documented
// against it.
pub spec fn lists_effective_reports(batch: Batch, finding: Finding) -> Bool {
  finding.reports.all_distinct(report => report.id)
    and (every report in finding.reports {
      batch.reports.get(report.id) is some(filed)
        and not is_corrected(batch.reports, report.id)
        and not is_excluded(batch.exclusions, report.id)
        and filed.return_id == finding.id
        and report.payer == filed.payer
        and report.category == filed.category
        and report.effective.units
          == filed.amount.units - cents_removed(batch.duplicates.rows, report.id)
    })
    and every id, filed in batch.reports {
      if filed.return_id == finding.id and not is_corrected(batch.reports, id) {
        is_excluded(batch.exclusions, id) or any report in finding.reports { report.id == id }
      }
    }
}

// Rule 11. A return's exclusions in the order of their file, with the amounts that were filed.
pub spec fn excluded_reports(
  reports: Reports,
  rows: [Exclusion],
  return_id: Str,
) -> [ExcludedReport] {
  rows.filter_map(row => {
    filed = try reports.get(row.report)
    if filed.return_id != return_id { return none }
    ExcludedReport { id: row.report, amount: filed.amount, reason: row.reason }
  })
}

// The finding is right for the reports that it lists, and a return that declares `declared`.
pub spec fn is_right(office: Table, declared: Map<Text, Amount>, finding: Finding) -> Bool {
  opaque
  accounts_for_every_cent(finding)
    and respects_lines(office, declared, finding)
    and shows_lines(office, declared, finding)
    and is_best(office, declared, finding)
    and are_true_groups(
      office,
      declared,
      0,
      finding.reports,
      groups_of(finding),
      finding.totals.uncovered,
    )
}

// Rule 1.
pub spec fn accounts_for_every_cent(finding: Finding) -> Bool {
  totals = finding.totals
  (every report in finding.reports {
    cents_in_portions(report) + report.uncovered.units == report.effective.units
  })
    and totals.effective.units == finding.reports.sum(report => report.effective.units)
    and totals.placed.units == finding.reports.sum(report => cents_in_portions(report))
    and totals.uncovered.units == finding.reports.sum(report => report.uncovered.units)
    and totals.placed.units + totals.uncovered.units == totals.effective.units
}

pub spec fn cents_in_portions(report: PlacedReport) -> Int {
  report.placed.sum(portion => portion.amount.units)
}

// Rule 2.
pub spec fn respects_lines(office: Table, declared: Map<Text, Amount>, finding: Finding) -> Bool {
  (every report in finding.reports {
    every portion in report.placed { office.lines_for(report.category).has(portion.line) }
  })
    and every line: Text {
      cents_on_line(finding.reports, line) <= cents_declared(declared, line)
    }
}

// Each declared line is shown in its order, with what the reports put on it.
pub spec fn shows_lines(office: Table, declared: Map<Text, Amount>, finding: Finding) -> Bool {
  finding.lines.size == declared.size and every at, shown in finding.lines {
    shown.line == declared.key_at(at)
      and shown.declared == declared.value_at(at)
      and shown.absorbed.units == cents_on_line(finding.reports, shown.line)
      and shown.absorbed.units + shown.unused.units == shown.declared.units
      and shown.is_in_table == office.has_line(shown.line)
  }
}

pub spec fn cents_on_line(reports: [PlacedReport], line: Str) -> Int {
  reports.sum(report => {
    report.placed.sum(portion => if portion.line == line { portion.amount.units } else { 0 })
  })
}

pub spec fn cents_declared(declared: Map<Text, Amount>, line: Str) -> Int {
  if declared.get(line) is some(amount) { amount.units } else { 0 }
}

// Rule 3.
pub spec fn is_best(office: Table, declared: Map<Text, Amount>, finding: Finding) -> Bool {
  filing = Filing {
    reports: finding.reports.map(report => Income {
      category: report.category,
      amount: report.effective,
    }),
    declared,
  }

  finding.is_flagged() == (finding.totals.uncovered > 0) and every other: List<Share> {
    if is_permitted(office, filing, other) {
      finding.totals.uncovered.units <= cents_uncovered(filing, other)
    }
  }
}

// Rule 4, for both the findings and the worklist. The groups add up to `total`, and share no report
// or line, so no cent or allowance is counted twice.
pub spec fn are_true_groups(
  office: Table,
  declared: Map<Text, Amount>,
  allowance: Int,
  reports: [PlacedReport],
  groups: [UnexplainedGroup],
  total: Amount,
) -> Bool {
  (every group in groups { is_true_group(office, declared, allowance, reports, group) })
    and groups.sum(group => group.unexplained.units) == total.units
    and every j in 0..groups.size {
      every i in 0..j {
        (every id in groups[i].reports { not groups[j].reports.has(id) })
          and every line in groups[i].lines { not groups[j].lines.has(line) }
      }
    }
}

// A shortfall is a group that has no allowance.
pub spec fn groups_of(finding: Finding) -> [UnexplainedGroup] {
  finding.shortfalls.map(shortfall => UnexplainedGroup {
    reports: shortfall.reports,
    lines: shortfall.lines,
    effective: shortfall.effective,
    declared: shortfall.declared,
    allowance: 0,
    unexplained: shortfall.excess,
  })
}

pub spec fn is_true_group(
  office: Table,
  declared: Map<Text, Amount>,
  allowance: Int,
  reports: [PlacedReport],
  group: UnexplainedGroup,
) -> Bool {
  group.reports.all_distinct(id => id)
    and (every id in group.reports {
      any report in reports { report.id == id }
    })
    and group.lines.all_distinct(line => line)
    and (every line: Text {
      group.lines.has(line) == any report in reports {
        group.reports.has(report.id) and office.lines_for(report.category).has(line)
      }
    })
    and group.effective.units == group.reports.sum(id => cents_in_report(reports, id))
    and group.declared.units == group.lines.sum(line => cents_declared(declared, line))
    and group.allowance.units == allowance * group.lines.size
    and group.unexplained.units
      == group.effective.units - group.declared.units - group.allowance.units
    and group.unexplained > 0
}

pub spec fn cents_in_report(reports: [PlacedReport], id: Str) -> Int {
  if reports.first_where(report => report.id == id) is some(report) {
    report.effective.units
  } else {
    0
  }
}
