// The rules of NOTES.md, said of a worklist as it's printed. Nothing here is run.
import ./allowance { is_permitted_with }
import ./findings { Finding, PlacedReport }
import ./money { Amount }
import ./permitted { Table }
import ./placement { Filing, Income, Share }
import ./rules { cents_declared, cents_in_report }
import ./shortfall { cents_uncovered }
import ./unexplained { Assessment, UnexplainedGroup }

// The assessment is right for a return that has this finding, and declares `declared`.
pub spec fn is_right_assessment(
  office: Table,
  declared: Map<Text, Amount>,
  finding: Finding,
  rounding: Amount,
  assessment: Assessment,
) -> Bool {
  opaque
  is_rounded = every _, amount in declared { amount.units % 100 == 0 }
  allowance = if is_rounded { rounding.units } else { 0 }
  filing = Filing {
    reports: finding.reports.map(report => Income {
      category: report.category,
      amount: report.effective,
    }),
    declared,
  }

  assessment.id == finding.id
    and assessment.uncovered == finding.totals.uncovered
    and (if finding.totals.uncovered == 0 {
      assessment.unexplained == 0  // The finding shows a placement that leaves nothing.
    } else {
      is_least_left(office, filing, allowance, assessment.unexplained.units)
    })
    and has_true_groups(office, declared, allowance, finding.reports, assessment.groups)
    and assessment.groups.sum(group => group.unexplained.units) == assessment.unexplained.units
}

// With the allowances, some permitted placement leaves just these cents, and none leaves fewer.
pub spec fn is_least_left(office: Table, filing: Filing, allowance: Int, cents: Int) -> Bool {
  (any best: List<Share> {
    is_permitted_with(office, filing, allowance, best) and cents_uncovered(filing, best) == cents
  })
    and every other: List<Share> {
      if is_permitted_with(office, filing, allowance, other) {
        cents <= cents_uncovered(filing, other)
      }
    }
}

// Rule 9. The groups share no report or line, so no allowance or cent is counted twice.
pub spec fn has_true_groups(
  office: Table,
  declared: Map<Text, Amount>,
  allowance: Int,
  reports: [PlacedReport],
  groups: [UnexplainedGroup],
) -> Bool {
  (every group in groups { is_true_group(office, declared, allowance, reports, group) })
    and every j in 0..groups.size {
      every i in 0..j {
        (every id in groups[i].reports { not groups[j].reports.has(id) })
          and every line in groups[i].lines { not groups[j].lines.has(line) }
      }
    }
}

pub spec fn is_true_group(
  office: Table,
  declared: Map<Text, Amount>,
  allowance: Int,
  reports: [PlacedReport],
  group: UnexplainedGroup,
) -> Bool {
  group.reports.all_distinct(id => id)
    and (every id in group.reports {
      any report in reports { report.id == id }
    })
    and group.lines.all_distinct(line => line)
    and (every line: Text {
      group.lines.has(line) == any report in reports {
        group.reports.has(report.id) and office.lines_for(report.category).has(line)
      }
    })
    and group.effective.units == group.reports.sum(id => cents_in_report(reports, id))
    and group.declared.units == group.lines.sum(line => cents_declared(declared, line))
    and group.allowance.units == allowance * group.lines.size
    and group.unexplained.units
      == group.effective.units - group.declared.units - group.allowance.units
    and group.unexplained > 0
}
