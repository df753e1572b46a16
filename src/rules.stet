// The rules of NOTES.md, said of an audit or a worklist as it's printed. Nothing here is run. Each
// rule is in one file of rules/, which README.md lists, and this file puts them together as what
// `audit` claims.
import ./audit { audit }
import ./by_return { counted_reports }
import ./corrections { is_corrected }
import ./duplicates { cents_effective, cents_removed, effective_amounts }
import ./exclusions { excluded_ids, is_excluded }
import ./findings { Audit, ExcludedReport, Finding, PlacedReport }
import ./keepers { has_room }
import ./links
import ./money { Amount }
import ./pairs { is_valid_pair, name_same_payment }
import ./permitted { Table }
import ./placement { Filing, Income, Share, is_permitted, is_permitted_with }
import ./records { Batch, Duplicate, Duplicates, Exclusion, Report, Reports, is_keyed_by_id }
import ./shortfall { cents_uncovered }
import ./unexplained { Assessment, UnexplainedGroup }
import ./worklist { Tally, Worklist }

part rules/placement, rules/groups, rules/corrections, rules/double_reporting
part rules/worklist, rules/exclusions, proofs/rules

// Each standing report has a return and a permitted line, and the total of those that aren't
// excluded can be counted.
pub spec fn can_be_audited(batch: Batch, standing: Reports) -> Bool {
  duplicates.are_valid(standing, batch.duplicates)
    and exclusions.are_valid(batch, standing)
    and (every _, report in standing { has_return_and_line(batch, report) })
    and standing.keys().sum(id => {
      if is_excluded(batch.exclusions, id) {
        0
      } else {
        cents_effective(standing, batch.duplicates.rows, id)
      }
    }) <= Int.max_value()
}

pub spec fn has_return_and_line(batch: Batch, report: Report) -> Bool {
  batch.returns.has(report.return_id) and batch.office.lines_for(report.category).size > 0
}

// Each return has one finding, in the order of the file, and no standing report is left out.
pub spec fn is_right_audit(batch: Batch, outcome: Audit) -> Bool {
  findings = outcome.returns
  findings.size == batch.returns.size
    and (every at, finding in findings {
      finding.id == batch.returns.key_at(at)
        and lists_effective_reports(batch, finding)
        and finding.excluded == excluded_reports(batch.reports, batch.exclusions, finding.id)
        and is_right(batch.office, batch.returns.value_at(at), finding)
    })
    and (every id, filed in batch.reports {
      is_corrected(batch.reports, id) or batch.returns.has(filed.return_id)
    })
    and outcome.totals.effective.units == findings.sum(finding => finding.totals.effective.units)
    and outcome.totals.placed.units == findings.sum(finding => finding.totals.placed.units)
    and outcome.totals.uncovered.units == findings.sum(finding => finding.totals.uncovered.units)
}

// The finding has each report of its return once, unless it's corrected or excluded, and no other.
// Each is as it was filed, less the double reporting that's documented against it.
pub spec fn lists_effective_reports(batch: Batch, finding: Finding) -> Bool {
  finding.reports.all_distinct(report => report.id)
    and (every report in finding.reports {
      batch.reports.get(report.id) is some(filed)
        and not is_corrected(batch.reports, report.id)
        and not is_excluded(batch.exclusions, report.id)
        and filed.return_id == finding.id
        and report.payer == filed.payer
        and report.category == filed.category
        and report.effective.units
          == filed.amount.units - cents_removed(batch.duplicates.rows, report.id)
    })
    and every id, filed in batch.reports {
      if filed.return_id == finding.id and not is_corrected(batch.reports, id) {
        is_excluded(batch.exclusions, id) or any report in finding.reports { report.id == id }
      }
    }
}

// The finding is right for the reports that it lists, and a return that declares `declared`.
pub spec fn is_right(office: Table, declared: Map<Text, Amount>, finding: Finding) -> Bool {
  opaque
  accounts_for_every_cent(finding)
    and respects_lines(office, declared, finding)
    and shows_lines(office, declared, finding)
    and is_best(office, declared, finding)
    and are_true_groups(
      office,
      declared,
      0,
      finding.reports,
      groups_of(finding),
      finding.totals.uncovered,
    )
}
