import ./audit
import ./model { LineSet }
import ./season { Filer, Pennies, Season }
import ./input

fn assess_first(batch: input.Batch, rounding: Rounding) -> Assessment {
  assess(batch.office, batch.returns.value_at(0), audit.audit(batch).returns[0], rounding)
}

test "an assessment matches the model" (permits: [LineSet; 3], filer: Filer, rounding: Pennies) {
  drawn = Season { permits, filers: [filer] }
  expect assess_first(drawn.batch(), Rounding.units(rounding)) == drawn.assessment(0, rounding)
}

test "allowances can split a group, and its reports stay in their file's order" {
  batch = model.batch_of(model.Files {
    permitted: "category,line\nsalary,wages\nrent,rents\nodd,wages\nodd,rents\nodd,other",
    returns: "return,line,amount\nann,wages,10\nann,rents,20",
    reports: "report,return,payer,category,amount,corrects\n"
      + "D,ann,P,salary,6,\nC,ann,P,odd,0.49,\nB,ann,P,rent,21,\nA,ann,P,salary,6,",
    duplicates: "report,also_in,amount,document",
    excluded: "report,reason",
  })

  expect assess_first(batch, 0).groups.map(group => group.reports) == [["D", "C", "B", "A"]]
  assessment = assess_first(batch, 0.49)
  expect assessment.groups.map(group => group.reports) == [["D", "A"], ["B"]]
  expect assessment.reports.map(report => report.id) == ["D", "B", "A"]
  expect assessment.unexplained == 2.02 and assessment.uncovered == 3.49
}
