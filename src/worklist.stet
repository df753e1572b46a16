// The returns that are worth opening, largest first, and a summary of all the returns.
import json { Json }
import ./allowance { Rounding }
import ./audit { audit }
import ./money { Amount }
import ./records { Batch, is_keyed_by_id }
import ./rules {
  adds_up, is_right_assessment, is_right_summary, is_right_worklist, is_tally,
  lists_the_right_returns,
}
import ./unexplained { Assessment, assess }

pub data Worklist { outcomes: List<Tally>, returns: List<Assessment> }

// This is what --worklist --json prints, so renaming a field or an outcome changes the output.
pub Worklist is Json

// A row of the summary. `outcome` is an Outcome's name, or "all".
pub data Tally { outcome: Text, returns: Int, uncovered: Amount, unexplained: Amount }

// The summary has these in this order.
pub type Outcome = listed | small | rounding | covered

pub fn draw_up(batch: Batch, rounding: Rounding, minimum: Amount) -> Worklist {
  proved require is_keyed_by_id(batch.reports)
  claim if audit(batch) returns found {
    succeeds and is_right_worklist(batch, found, rounding, minimum, result)
  } else {
    fails
  }

  audited = audit(batch)
  var assessments = List<Assessment>()
  for at, finding in audited.returns {
    invariant assessments.size == at and every done, assessment in assessments {
      is_right_assessment(
        batch.office,
        batch.returns.value_at(done),
        audited.returns[done],
        rounding,
        assessment,
      )
        and assessment.uncovered == audited.returns[done].totals.uncovered
        and (assessment.uncovered > 0 or assessment.unexplained == 0)
    }

    assessments.push(assess(batch.office, batch.returns.value_at(at), finding, rounding))
  }

  outcomes = summary(assessments, minimum)
  Worklist { outcomes, returns: listed_returns(assessments, minimum) }
}

fn outcome_of(assessment: Assessment, minimum: Amount) -> Outcome {
  if assessment.uncovered == 0 {
    :covered
  } else if assessment.unexplained == 0 {
    :rounding
  } else if assessment.unexplained < minimum {
    :small
  } else {
    :listed
  }
}

fn summary(assessments: [Assessment], minimum: Amount) -> List<Tally> {
  proved require every one in assessments { one.uncovered > 0 or one.unexplained == 0 }
  claim is_right_summary(assessments, minimum, result) and adds_up(result)

  var rows = Outcome.all.map(outcome => {
    tally(outcome.name, assessments, assessment => outcome_of(assessment, minimum) == outcome)
  })

  rows.push(tally("all", assessments, _ => true))
  rows
}

fn tally(outcome: Str, assessments: [Assessment], counts: fn(Assessment) -> Bool) -> Tally {
  claim is_tally(result, outcome, assessments, counts)

  var row = Tally { outcome, returns: 0, uncovered: 0, unexplained: 0 }
  for assessment in assessments {
    if not counts(assessment) { continue }
    row.returns += 1
    row.uncovered += assessment.uncovered
    row.unexplained += assessment.unexplained
  }

  row
}

fn listed_returns(take assessments: List<Assessment>, minimum: Amount) -> List<Assessment> {
  proved require every one in assessments { one.uncovered > 0 or one.unexplained == 0 }
  claim lists_the_right_returns(old assessments, minimum, result)

  var listed = assessments.into_filtered(assessment => outcome_of(assessment, minimum) == :listed)
  listed.sort_by_int(assessment => -assessment.unexplained.units)  // Ties keep their order.
  listed
}
