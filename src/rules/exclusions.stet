// Rules 10 to 13.
part of rules

// Rule 10. Only the reports of a finding put money on its lines.
pub proof fn is_never_evidence(batch: Batch, id: Text) {
  require is_keyed_by_id(batch.reports), is_excluded(batch.exclusions, id)
  claim if audit(batch) returns found {
    every finding in found.returns {
      (every report in finding.reports { report.id != id })
        and every shortfall in finding.shortfalls { not shortfall.reports.has(id) }
    }
  }

  prove if audit(batch) returns found {
    every at, finding in found.returns {
      (every report in finding.reports { report.id != id })
        and is_right(batch.office, batch.returns.value_at(at), finding)
    }
  }

  prove if audit(batch) returns found {
    every finding in found.returns {
      every group in groups_of(finding) { not group.reports.has(id) }
    }
  }
}

// Rule 10 again. `audit` and `draw_up` claim that their answers are right in these senses.
pub proof fn is_in_no_listed_group(
  batch: Batch,
  found: Audit,
  rounding: Amount,
  minimum: Amount,
  list: Worklist,
  id: Text,
) {
  require is_right_audit(batch, found), is_right_worklist(batch, found, rounding, minimum, list)
  require is_excluded(batch.exclusions, id)
  claim every listed in list.returns {
    every group in listed.groups { not group.reports.has(id) }
  }

  prove every assessments: List<Assessment> {
    if assesses_each_return(batch, found, rounding, assessments) {
      every one in assessments {
        every group in one.groups { not group.reports.has(id) }
      }
    }
  }
}

// Rule 11. `is_right_audit` says that a finding shows just these: its return's exclusions in the
// order of their file, with the amounts that were filed.
pub spec fn excluded_reports(
  reports: Reports,
  rows: [Exclusion],
  return_id: Str,
) -> [ExcludedReport] {
  rows.filter_map(row => {
    filed = try reports.get(row.report)
    if filed.return_id != return_id { return none }
    ExcludedReport { id: row.report, amount: filed.amount, reason: row.reason }
  })
}

// Rule 12. Two batches differ only in their exclusions, and not in those of this return.
pub proof fn other_returns_keep_their_figures(one: Batch, other: Batch, at: Size) {
  require is_keyed_by_id(one.reports),
    identical(other, Batch { ..one, exclusions: other.exclusions })
  require at < one.returns.size
  require every _, filed in one.reports {
    if filed.return_id == one.returns.key_at(at) {
      is_excluded(one.exclusions, filed.id) == is_excluded(other.exclusions, filed.id)
    }
  }

  claim if audit(one) returns first and audit(other) returns second {
    have_same_figures(first.returns[at], second.returns[at])
  }

  spec id = one.returns.key_at(at)
  if corrections.standing(one.reports) returns kept
      and effective_amounts(kept, one.duplicates) returns left
      and excluded_ids(one, kept) returns ids
      and excluded_ids(other, kept) returns other_ids {
    prove every filed in kept.values() {
      filed.return_id != id or ids.has(filed.id) == other_ids.has(filed.id)
    }

    prove counted_reports(kept.values(), left, ids, id)
      == counted_reports(kept.values(), left, other_ids, id)
  }
}

pub spec fn have_same_figures(a: Finding, b: Finding) -> Bool {
  a.totals == b.totals
    and a.reports == b.reports
    and a.lines == b.lines
    and a.shortfalls == b.shortfalls
}

// Rule 13. Nobody is cleared of more than the examiner wrote, or by a row that's meant for another.
pub proof fn clears_just_what_its_row_says(batch: Batch) {
  require is_keyed_by_id(batch.reports)
  claim if audit(batch) returns found {
    every finding in found.returns {
      every shown in finding.excluded {
        every row in batch.exclusions {
          if row.report == shown.id {
            (row.amount else shown.amount) == shown.amount
              and (row.return_id else finding.id) == finding.id
          }
        }
      }
    }
  }
}
