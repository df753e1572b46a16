// Rules 8 and 9. `worklist.draw_up` claims `is_right_worklist`.
part of rules

// `found` has the batch's findings. The list and the summary come from one right assessment of each
// return.
pub spec fn is_right_worklist(
  batch: Batch,
  found: Audit,
  rounding: Amount,
  minimum: Amount,
  list: Worklist,
) -> Bool {
  (any assessments: List<Assessment> {
    assesses_each_return(batch, found, rounding, assessments)
      and lists_the_right_returns(assessments, minimum, list.returns)
      and is_right_summary(assessments, minimum, list.outcomes)
  })
    and adds_up(list.outcomes)
    and list.outcomes[4].returns == batch.returns.size
    and list.outcomes[4].uncovered == found.totals.uncovered
}

pub spec fn assesses_each_return(
  batch: Batch,
  found: Audit,
  rounding: Amount,
  assessments: [Assessment],
) -> Bool {
  assessments.size == found.returns.size
    and assessments.size == batch.returns.size
    and every at, assessment in assessments {
      is_right_assessment(
        batch.office,
        batch.returns.value_at(at),
        found.returns[at],
        rounding,
        assessment,
      )
    }
}

// Rule 8, with the order of the list.
pub spec fn lists_the_right_returns(
  assessments: [Assessment],
  minimum: Amount,
  listed: [Assessment],
) -> Bool {
  due = assessments.filter(one => one.unexplained > 0 and one.unexplained >= minimum)
  is_permutation(listed, due)
    and listed.sorted((a, b) => a.unexplained > b.unexplained)
    and keeps_ties(listed, due, (a, b) => a.unexplained > b.unexplained)
}

pub spec fn is_right_summary(assessments: [Assessment], minimum: Amount, rows: [Tally]) -> Bool {
  rows.size == 5
    and is_tally(
      rows[0],
      "listed",
      assessments,
      one => one.unexplained > 0 and one.unexplained >= minimum,
    )
    and is_tally(rows[1], "small", assessments, one => 0 < one.unexplained < minimum)
    and is_tally(
      rows[2],
      "rounding",
      assessments,
      one => one.uncovered > 0 and one.unexplained == 0,
    )
    and is_tally(rows[3], "covered", assessments, one => one.uncovered == 0)
    and is_tally(rows[4], "all", assessments, _ => true)
}

pub spec fn is_tally(
  row: Tally,
  outcome: Str,
  assessments: [Assessment],
  counts: fn(Assessment) -> Bool,
) -> Bool {
  row.outcome == outcome
    and row.returns == assessments.sum(one => if counts(one) { 1 } else { 0 })
    and row.uncovered.units
      == assessments.sum(one => if counts(one) { one.uncovered.units } else { 0 })
    and row.unexplained.units
      == assessments.sum(one => if counts(one) { one.unexplained.units } else { 0 })
}

// Rule 9. The four outcomes add up to the row for all returns.
pub spec fn adds_up(rows: [Tally]) -> Bool {
  rows is [listed, small, rounding, covered, all]
    and listed.returns + small.returns + rounding.returns + covered.returns == all.returns
    and listed.uncovered.units
        + small.uncovered.units
        + rounding.uncovered.units
        + covered.uncovered.units
      == all.uncovered.units
    and listed.unexplained.units
        + small.unexplained.units
        + rounding.unexplained.units
        + covered.unexplained.units
      == all.unexplained.units
}

// The assessment is right for a return that has this finding, and declares `declared`.
pub spec fn is_right_assessment(
  office: Table,
  declared: Map<Text, Amount>,
  finding: Finding,
  rounding: Amount,
  assessment: Assessment,
) -> Bool {
  opaque
  is_rounded = every _, amount in declared { amount.units % 100 == 0 }
  allowance = if is_rounded { rounding.units } else { 0 }
  filing = Filing {
    reports: finding.reports.map(report => Income {
      category: report.category,
      amount: report.effective,
    }),
    declared,
  }

  assessment.id == finding.id
    and assessment.uncovered == finding.totals.uncovered
    and (if finding.totals.uncovered == 0 {
      assessment.unexplained == 0  // The finding shows a placement that leaves nothing.
    } else {
      is_least_left(office, filing, allowance, assessment.unexplained.units)
    })
    and are_true_groups(
      office, declared, allowance, finding.reports, assessment.groups, assessment.unexplained,
    )
}

// Rule 8, for one return. With the allowances, some permitted placement leaves just these cents,
// and none leaves fewer.
pub spec fn is_least_left(office: Table, filing: Filing, allowance: Int, cents: Int) -> Bool {
  (any best: List<Share> {
    is_permitted_with(office, filing, allowance, best) and cents_uncovered(filing, best) == cents
  })
    and every other: List<Share> {
      if is_permitted_with(office, filing, allowance, other) {
        cents <= cents_uncovered(filing, other)
      }
    }
}
