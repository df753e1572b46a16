// What an exclusion must never do, said of an audit or a worklist as it's printed. Nothing here is
// run.
import ./audit { audit }
import ./corrections { is_corrected }
import ./duplicates { cents_removed }
import ./exclusions { is_excluded }
import ./findings { Audit, Finding }
import ./money { Amount }
import ./records { Batch, Duplicate, is_keyed_by_id }
import ./rules { can_be_audited, is_right_audit }
import ./unexplained { Assessment }
import ./worklist { Worklist }
import ./worklist_rules { assesses_each_return, is_right_worklist }

// Rule 10. Only the reports of a finding put money on its lines.
pub proof fn is_never_evidence(batch: Batch, id: Text) {
  require is_keyed_by_id(batch.reports), is_excluded(batch.exclusions, id)
  claim if audit(batch) returns found {
    every finding in found.returns {
      (every report in finding.reports { report.id != id })
        and every shortfall in finding.shortfalls { not shortfall.reports.has(id) }
    }
  }

  prove if audit(batch) returns found {
    every at, finding in found.returns {
      (every report in finding.reports { report.id != id })
        and rules.is_right(batch.office, batch.returns.value_at(at), finding)
    }
  }

  prove if audit(batch) returns found {
    every finding in found.returns {
      every group in rules.groups_of(finding) { not group.reports.has(id) }
    }
  }
}

// Rule 10 again. `audit` and `draw_up` claim that their answers are right in these senses.
pub proof fn is_in_no_listed_group(
  batch: Batch,
  found: Audit,
  rounding: Amount,
  minimum: Amount,
  list: Worklist,
  id: Text,
) {
  require is_right_audit(batch, found), is_right_worklist(batch, found, rounding, minimum, list)
  require is_excluded(batch.exclusions, id)
  claim every listed in list.returns {
    every group in listed.groups { not group.reports.has(id) }
  }

  prove every assessments: List<Assessment> {
    if assesses_each_return(batch, found, rounding, assessments) {
      every one in assessments {
        every group in one.groups { not group.reports.has(id) }
      }
    }
  }
}

// Rule 13. Nobody is cleared of more than the examiner wrote, or by a row that's meant for another.
pub proof fn clears_just_what_its_row_says(batch: Batch) {
  require is_keyed_by_id(batch.reports)
  claim if audit(batch) returns found {
    every finding in found.returns {
      every shown in finding.excluded {
        every row in batch.exclusions {
          if row.report == shown.id {
            (row.amount else shown.amount) == shown.amount
              and (row.return_id else finding.id) == finding.id
          }
        }
      }
    }
  }
}

// Rule 6. Money that's taken out of a report in a finding is in another report that's there.
pub proof fn loses_no_payment(batch: Batch) {
  require is_keyed_by_id(batch.reports)
  claim if audit(batch) returns found {
    every finding in found.returns { keeps_its_payments(batch, finding) }
  }

  prove if audit(batch) returns _ and corrections.standing(batch.reports) returns kept {
    can_be_audited(batch, kept)
  }

  if audit(batch) returns found {
    prove every row in batch.duplicates.rows { has_keeper(batch, row) }
    keepers_are_listed(batch, found.returns)
  }
}

spec fn has_keeper(batch: Batch, row: Duplicate) -> Bool {
  batch.reports.get(row.report) is some(repeat)
    and batch.reports.get(row.also_in) is some(keeper)
    and repeat.return_id == keeper.return_id
    and not is_corrected(batch.reports, row.also_in)
    and keeper.amount.units - cents_removed(batch.duplicates.rows, row.also_in) >= row.amount.units
    and (row.amount == 0
      or is_excluded(batch.exclusions, row.report)
      or not is_excluded(batch.exclusions, row.also_in))
}

proof fn keepers_are_listed(batch: Batch, findings: [Finding]) {
  require every finding in findings { rules.lists_effective_reports(batch, finding) }
  require every row in batch.duplicates.rows { has_keeper(batch, row) }
  claim every finding in findings { keeps_its_payments(batch, finding) }
}

spec fn keeps_its_payments(batch: Batch, finding: Finding) -> Bool {
  every row in batch.duplicates.rows {
    if row.amount > 0 and any report in finding.reports { report.id == row.report } {
      any keeper in finding.reports { keeper.id == row.also_in and keeper.effective >= row.amount }
    }
  }
}
