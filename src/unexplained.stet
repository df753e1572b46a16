// What's left of one return's shortfall once rounding is set aside, and the evidence for it.
import ./allowance { Rounding, allowance_for, has_allowances, same_placements, with_allowances }
import ./findings { Finding, PlacedReport }
import ./fit { Fit, best_fit, is_sound }
import ./money { Amount }
import ./permitted { Table }
import ./placement { Filing, Income, Share, is_permitted, is_permitted_with }
import ./proofs/groups { named_groups_are_true }
import ./rules
import ./shortfall { cents_uncovered }

part proofs/unexplained

// --worklist --json prints these, so renaming a field in this file changes the output.
// `reports` are those in the groups.
pub data Assessment {
  id: Text,
  unexplained: Amount,
  uncovered: Amount,
  groups: List<UnexplainedGroup> = [],
  reports: List<EffectiveReport> = [],
  not_in_table: List<DeclaredLine>,
}

// Reports that together exceed every line available to them, even with those lines' allowances.
pub data UnexplainedGroup {
  reports: List<Text>,
  lines: List<Text>,
  effective: Amount,
  declared: Amount,
  allowance: Amount,
  unexplained: Amount,
}

pub data EffectiveReport { id: Text, payer: Text, category: Text, effective: Amount }

pub data DeclaredLine { line: Text, declared: Amount }

// `finding` is the audit's, for a return that declares `declared`.
pub fn assess(
  office: Table,
  declared: Map<Text, Amount>,
  finding: Finding,
  rounding: Rounding,
) -> Assessment {
  proved require finding.reports.all_distinct(report => report.id)
  proved require finding.totals.effective.units
    == finding.reports.sum(report => report.effective.units)
  claim rules.is_right_assessment(office, declared, finding, rounding, result)
  claim result.uncovered == finding.totals.uncovered
  claim result.uncovered > 0 or result.unexplained == 0

  id = finding.id
  uncovered = finding.totals.uncovered
  not_in_table = finding.lines.filter_map(line => {
    if line.is_in_table { none } else { DeclaredLine { line: line.line, declared: line.declared } }
  })

  if uncovered == 0 {
    return Assessment { id, unexplained: 0, uncovered, not_in_table }
  }

  filing = Filing {
    reports: finding.reports.map(report => Income {
      category: report.category,
      amount: report.effective,
    }),
    declared,
  }

  // The findings' groups won't do, since an allowance can free a report from its group.
  allowance = allowance_for(declared, rounding)
  eased = with_allowances(office, filing, allowance)
  best = best_fit(office, eased)
  groups = best.shortfalls.map(group => UnexplainedGroup {
    reports: group.reports.map(at => finding.reports[at].id),
    lines: group.lines,
    effective: group.reported,
    declared: group.lines.sum(line => filing.declared_on(line)),
    allowance: allowance * group.lines.size,
    unexplained: group.excess(),
  })

  reports = best.shortfalls.flat_map(group => group.reports).sorted().map(at => {
    report = finding.reports[at]
    EffectiveReport {
      id: report.id,
      payer: report.payer,
      category: report.category,
      effective: report.effective,
    }
  })

  prove rules.is_least_left(office, filing, allowance.units, best.uncovered.units) by {
    best_is_least(office, filing, allowance.units, eased, best)
  }

  prove rules.are_true_groups(
    office, declared, allowance.units, finding.reports, groups, best.uncovered,
  ) by {
    named_groups_are_true(office, filing, allowance.units, eased, finding.reports, best, groups)
  }

  Assessment { id, unexplained: best.uncovered, uncovered, groups, reports, not_in_table }
}
