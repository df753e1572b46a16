// The returns that are worth opening, largest first, and a summary of all the returns.
import json { Json }
import ./allowance { Rounding }
import ./audit { audit }
import ./input { Batch, is_keyed_by_id }
import ./money { Amount }
import ./unexplained { Assessment, assess }

pub data Worklist { outcomes: List<Tally>, returns: List<Assessment> }

// This is what --worklist --json prints, so renaming a field or an outcome changes the output.
pub Worklist is Json

// A row of the summary. `outcome` is an Outcome's name, or "all".
pub data Tally { outcome: Text, returns: Int, uncovered: Amount, unexplained: Amount }

// The summary has these in this order.
pub type Outcome = listed | small | rounding | covered

pub fn draw_up(batch: Batch, rounding: Rounding, minimum: Amount) -> Worklist {
  proved require is_keyed_by_id(batch.reports)

  var assessments = List<Assessment>()
  for at, finding in audit(batch).returns {
    assessments.push(assess(batch.office, batch.returns.value_at(at), finding, rounding))
  }

  outcomes = summary(assessments, minimum)
  Worklist { outcomes, returns: listed_returns(assessments, minimum) }
}

fn outcome_of(assessment: Assessment, minimum: Amount) -> Outcome {
  if assessment.uncovered == 0 {
    :covered
  } else if assessment.unexplained == 0 {
    :rounding
  } else if assessment.unexplained < minimum {
    :small
  } else {
    :listed
  }
}

fn summary(assessments: [Assessment], minimum: Amount) -> List<Tally> {
  var rows = Outcome.all.map(outcome => {
    tally(outcome.name, assessments, assessment => outcome_of(assessment, minimum) == outcome)
  })

  rows.push(tally("all", assessments, _ => true))
  rows
}

fn tally(outcome: Str, assessments: [Assessment], counts: fn(Assessment) -> Bool) -> Tally {
  var row = Tally { outcome, returns: 0, uncovered: 0, unexplained: 0 }
  for assessment in assessments {
    if not counts(assessment) { continue }
    row.returns += 1
    row.uncovered += assessment.uncovered
    row.unexplained += assessment.unexplained
  }

  row
}

fn listed_returns(take assessments: List<Assessment>, minimum: Amount) -> List<Assessment> {
  var listed = assessments.into_filtered(assessment => outcome_of(assessment, minimum) == :listed)
  listed.sort_by_int(assessment => -assessment.unexplained.units)  // Ties keep their order.
  listed
}
