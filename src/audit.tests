import ./refusal { Refusal }
import ./samples { Files }

test "one filer's room is no use to another" {
  files = Files {
    returns: ["ann,business,500", "bo,business,60"],
    reports: ["A,bo,Acme,fees,70,", "B,ann,Acme,fees,1,"],
  }

  outcome = audit(files.batch())
  expect outcome.totals == Totals { effective: 71, placed: 61, uncovered: 10 }
  expect outcome.returns.map(finding => finding.is_flagged()) == [false, true]
  expect outcome.returns[1].shortfalls == [
    Shortfall {
      reports: ["A"],
      lines: ["business", "other"],
      effective: 70,
      declared: 60,
      excess: 10,
    },
  ]
}

test "a report is spread over its lines, and a line that isn't in the table is marked" {
  files = Files {
    returns: ["ann,business,60", "ann,other,50", "ann,Other,9"],
    reports: ["A,ann,Acme,fees,70,"],
  }

  finding = audit(files.batch()).returns[0]
  expect finding.reports[0].placed
    == [Portion { line: "business", amount: 60 }, Portion { line: "other", amount: 10 }]
  expect finding.lines[1..] == [
    FilledLine { line: "other", declared: 50, absorbed: 10, unused: 40, is_in_table: true },
    FilledLine { line: "Other", declared: 9, absorbed: 0, unused: 9, is_in_table: false },
  ]
}

test "a return with no reports is covered" {
  outcome = audit(Files { returns: ["ann,wages,5"] }.batch())
  expect outcome.returns.size == 1 and outcome.flagged_count() == 0
}

test "a gap in the office's files is refused, and not flagged" {
  (row, message) = each(
    ("B,an,Acme,fees,1,", "there's no return an"),
    ("B,ann,Acme,fee,1,", "the table permits no line for the category fee"),
    ("B,ann,Acme,fees,92233720368547758.07,", "the reports add up to more than can be counted"),
  )
  files = Files { returns: ["ann,wages,5"], reports: ["A,ann,Acme,fees,0.01,", row] }
  expect audit(files.batch()) fails Refusal { file: :reports, row: 3, message }
}

test "the first report with any gap is the one that's refused" {
  (largest, stray) = ("B,ann,Acme,fees,92233720368547758.07,", "C,an,Acme,fees,1,")
  (second, third) = each((largest, stray), (stray, largest))
  files = Files { returns: ["ann,wages,5"], reports: ["A,ann,Acme,fees,0.01,", second, third] }
  expect audit(files.batch()) fails Refusal { file: :reports, row: 3, .. }
}
