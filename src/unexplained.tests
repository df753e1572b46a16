import ./audit
import ./models/season { Filer, Pennies, Season }
import ./models/year { LineSet }
import ./records { Batch }
import ./samples { Files }

fn assess_first(batch: Batch, rounding: Rounding) -> Assessment {
  assess(batch.office, batch.returns.value_at(0), audit.audit(batch).returns[0], rounding)
}

test "an assessment matches the model" (permits: [LineSet; 3], filer: Filer, rounding: Pennies) {
  drawn = Season { permits, filers: [filer] }
  expect assess_first(drawn.batch(), Rounding.units(rounding)) == drawn.assessment(0, rounding)
}

test "allowances can split a group, and its reports stay in their file's order" {
  batch = Files {
    permitted: ["salary,wages", "rent,rents", "odd,wages", "odd,rents", "odd,other"],
    returns: ["ann,wages,10", "ann,rents,20"],
    reports: ["D,ann,P,salary,6,", "C,ann,P,odd,0.49,", "B,ann,P,rent,21,", "A,ann,P,salary,6,"],
  }.batch()

  expect assess_first(batch, 0).groups.map(group => group.reports) == [["D", "C", "B", "A"]]
  assessment = assess_first(batch, 0.49)
  expect assessment.groups.map(group => group.reports) == [["D", "A"], ["B"]]
  expect assessment.reports.map(report => report.id) == ["D", "B", "A"]
  expect assessment.unexplained == 2.02 and assessment.uncovered == 3.49
}
