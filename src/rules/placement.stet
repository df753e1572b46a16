// Rules 1 to 3, which `is_right` asks of each finding.
part of rules

// Rule 1.
pub spec fn accounts_for_every_cent(finding: Finding) -> Bool {
  totals = finding.totals
  (every report in finding.reports {
    cents_in_portions(report) + report.uncovered.units == report.effective.units
  })
    and totals.effective.units == finding.reports.sum(report => report.effective.units)
    and totals.placed.units == finding.reports.sum(report => cents_in_portions(report))
    and totals.uncovered.units == finding.reports.sum(report => report.uncovered.units)
    and totals.placed.units + totals.uncovered.units == totals.effective.units
}

pub spec fn cents_in_portions(report: PlacedReport) -> Int {
  report.placed.sum(portion => portion.amount.units)
}

// Rule 2.
pub spec fn respects_lines(office: Table, declared: Map<Text, Amount>, finding: Finding) -> Bool {
  (every report in finding.reports {
    every portion in report.placed { office.lines_for(report.category).has(portion.line) }
  })
    and every line: Text {
      cents_on_line(finding.reports, line) <= cents_declared(declared, line)
    }
}

// Each declared line is shown in its order, with what the reports put on it.
pub spec fn shows_lines(office: Table, declared: Map<Text, Amount>, finding: Finding) -> Bool {
  finding.lines.size == declared.size and every at, shown in finding.lines {
    shown.line == declared.key_at(at)
      and shown.declared == declared.value_at(at)
      and shown.absorbed.units == cents_on_line(finding.reports, shown.line)
      and shown.absorbed.units + shown.unused.units == shown.declared.units
      and shown.is_in_table == office.has_line(shown.line)
  }
}

pub spec fn cents_on_line(reports: [PlacedReport], line: Str) -> Int {
  reports.sum(report => {
    report.placed.sum(portion => if portion.line == line { portion.amount.units } else { 0 })
  })
}

pub spec fn cents_declared(declared: Map<Text, Amount>, line: Str) -> Int {
  if declared.get(line) is some(amount) { amount.units } else { 0 }
}

// Rule 3.
pub spec fn is_best(office: Table, declared: Map<Text, Amount>, finding: Finding) -> Bool {
  filing = Filing {
    reports: finding.reports.map(report => Income {
      category: report.category,
      amount: report.effective,
    }),
    declared,
  }

  finding.is_flagged() == (finding.totals.uncovered > 0) and every other: List<Share> {
    if is_permitted(office, filing, other) {
      finding.totals.uncovered.units <= cents_uncovered(filing, other)
    }
  }
}
