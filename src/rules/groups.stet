// Rule 4, which `is_right` asks of each finding, and `is_right_assessment` of the worklist.
part of rules

// The groups add up to `total`, and share no report or line, so no cent or allowance is counted
// twice.
pub spec fn are_true_groups(
  office: Table,
  declared: Map<Text, Amount>,
  allowance: Int,
  reports: [PlacedReport],
  groups: [UnexplainedGroup],
  total: Amount,
) -> Bool {
  (every group in groups { is_true_group(office, declared, allowance, reports, group) })
    and groups.sum(group => group.unexplained.units) == total.units
    and every j in 0..groups.size {
      every i in 0..j {
        (every id in groups[i].reports { not groups[j].reports.has(id) })
          and every line in groups[i].lines { not groups[j].lines.has(line) }
      }
    }
}

pub spec fn is_true_group(
  office: Table,
  declared: Map<Text, Amount>,
  allowance: Int,
  reports: [PlacedReport],
  group: UnexplainedGroup,
) -> Bool {
  group.reports.all_distinct(id => id)
    and (every id in group.reports {
      any report in reports { report.id == id }
    })
    and group.lines.all_distinct(line => line)
    and (every line: Text {
      group.lines.has(line) == any report in reports {
        group.reports.has(report.id) and office.lines_for(report.category).has(line)
      }
    })
    and group.effective.units == group.reports.sum(id => cents_in_report(reports, id))
    and group.declared.units == group.lines.sum(line => cents_declared(declared, line))
    and group.allowance.units == allowance * group.lines.size
    and group.unexplained.units
      == group.effective.units - group.declared.units - group.allowance.units
    and group.unexplained > 0
}

// A shortfall is a group that has no allowance.
pub spec fn groups_of(finding: Finding) -> [UnexplainedGroup] {
  finding.shortfalls.map(shortfall => UnexplainedGroup {
    reports: shortfall.reports,
    lines: shortfall.lines,
    effective: shortfall.effective,
    declared: shortfall.declared,
    allowance: 0,
    unexplained: shortfall.excess,
  })
}

pub spec fn cents_in_report(reports: [PlacedReport], id: Str) -> Int {
  if reports.first_where(report => report.id == id) is some(report) {
    report.effective.units
  } else {
    0
  }
}
