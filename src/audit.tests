import ./samples { sample_table }

fn audit_of(returns: Str, reports: Str, duplicates: Str = "", excluded: Str = "") -> Audit {
  audit(input.Batch {
    office: sample_table(),
    returns: input.read_returns("return,line,amount\n{returns}"),
    reports: input.read_reports("report,return,payer,category,amount,corrects\n{reports}"),
    duplicates: input.read_duplicates("report,also_in,amount,document\n{duplicates}"),
    exclusions: input.read_exclusions("report,reason\n{excluded}"),
  })
}

test "one filer's room is no use to another" {
  outcome = audit_of("ann,business,500\nbo,business,60", "A,bo,Acme,fees,70,\nB,ann,Acme,fees,1,")
  expect outcome.totals == Totals { effective: 71, placed: 61, uncovered: 10 }
  expect outcome.returns.map(finding => finding.is_flagged()) == [false, true]
  expect outcome.returns[1].shortfalls == [
    Shortfall {
      reports: ["A"],
      lines: ["business", "other"],
      effective: 70,
      declared: 60,
      excess: 10,
    },
  ]
}

test "a report is spread over its lines, and a line that isn't in the table is marked" {
  finding = audit_of("ann,business,60\nann,other,50\nann,Other,9", "A,ann,Acme,fees,70,").returns[0]
  expect finding.reports[0].placed
    == [Portion { line: "business", amount: 60 }, Portion { line: "other", amount: 10 }]
  expect finding.lines[1..] == [
    FilledLine { line: "other", declared: 50, absorbed: 10, unused: 40, is_in_table: true },
    FilledLine { line: "Other", declared: 9, absorbed: 0, unused: 9, is_in_table: false },
  ]
}

test "a return with no reports is covered" {
  outcome = audit_of("ann,wages,5", "")
  expect outcome.returns.size == 1 and outcome.flagged_count() == 0
}

test "a gap in the office's files is refused, and not flagged" {
  (row, message) = each(
    ("B,an,Acme,fees,1,", "there's no return an"),
    ("B,ann,Acme,fee,1,", "the table permits no line for the category fee"),
    ("B,ann,Acme,fees,92233720368547758.07,", "the reports add up to more than can be counted"),
  )
  expect audit_of("ann,wages,5", "A,ann,Acme,fees,0.01,\n{row}") fails Refusal {
    file: :reports,
    row: 3,
    message,
  }
}

test "an excluded report is in no total and no group, and takes no room on a line" {
  reports = "A,ann,Acme,fees,70,\nB,ann,PayCo,card,100,"
  outcome = audit_of("ann,business,90", reports, excluded: "A,namesake")
  expect outcome.totals == Totals { effective: 100, placed: 90, uncovered: 10 }
  expect outcome.returns[0].reports.map(report => report.id) == ["B"]
  expect outcome.returns[0].shortfalls
    == [Shortfall { reports: ["B"], lines: ["business"], effective: 100, declared: 90, excess: 10 }]
}

test "excluding a correction doesn't bring back its original" {
  reports = "A,ann,Acme,fees,70,\nB,bo,Acme,fees,7,A"
  outcome = audit_of("ann,business,0\nbo,business,0", reports, excluded: "B,namesake")
  expect outcome.totals == Totals { effective: 0, placed: 0, uncovered: 0 }
  expect outcome.returns[0].replaced == [ReplacedReport { id: "A", amount: 70, corrected_by: "B" }]
  expect outcome.returns.map(finding => finding.excluded.size) == [0, 1]
}

test "an exclusion has to name a standing report, and only once" {
  (id, message) = each(
    ("X", "there's no report X"),
    ("A", "A has been replaced, so look at its correction"),
    ("B", "B is already excluded"),
  )
  reports = "A,ann,Acme,fees,70,\nB,ann,Acme,fees,7,A"
  expect audit_of(
    "ann,wages,5",
    reports,
    excluded: "B,namesake\n{id},namesake\nY,namesake",
  ) fails Refusal { file: :excluded, row: 3, message }
}

test "an excluded report still needs its return and its category" {
  (row, message) = each(
    ("A,an,Acme,fees,1,", "there's no return an"),
    ("A,ann,Acme,fee,1,", "the table permits no line for the category fee"),
  )
  expect audit_of("ann,wages,5", row, excluded: "A,namesake") fails Refusal {
    file: :reports,
    row: 2,
    message,
  }
}

test "an excluded report doesn't count toward the largest total" {
  reports = "A,ann,Acme,fees,0.01,\nB,ann,Acme,fees,92233720368547758.07,"
  expect audit_of("ann,other,5", reports, excluded: "B,a typo").totals.effective == 0.01
}

const fee_paid_by_card = "A,ann,Acme,fees,70,\nB,ann,PayCo,card,100,\nC,ann,Till,card,70,"

test "a payment of a report that counts can't stay in one that's excluded" {
  (excluded, row, id) = each(("A,namesake", 2, "B"), ("A,namesake\nB,namesake", 3, "C"))
  message = "A is excluded, so it can't keep a payment of {id}. Restate or remove this row"
  expect audit_of(
    "ann,business,30",
    fee_paid_by_card,
    "B,A,70,letter\nC,A,70,letter",
    excluded,
  ) fails Refusal { file: :duplicates, row, message }
}

test "a payment still counts once if a report that repeats it is excluded" {
  outcome = audit_of("ann,other,70", fee_paid_by_card, "B,A,70,letter\nC,A,70,letter", "B,namesake")
  expect outcome.totals == Totals { effective: 70, placed: 70, uncovered: 0 }
  expect outcome.returns[0].removed.map(removal => removal.report) == ["B", "C"]
  expect outcome.returns[0].excluded
    == [ExcludedReport { id: "B", amount: 100, reason: "namesake" }]
}

test "a keeper can be excluded if that takes nothing from a report that counts" {
  (duplicates, excluded, effective) =
    each(("B,A,70,letter", "A,namesake\nB,namesake", 70), ("B,A,0,letter", "A,namesake", 170))
  outcome = audit_of("ann,business,30", fee_paid_by_card, duplicates, excluded)
  expect outcome.totals.effective.units == effective * 100
}
