import server/scenarios { CommandResult }
import ./audit { audit }
import ./findings { ExcludedReport, ReplacedReport, Shortfall, Totals }
import ./main { refused, run_on }
import ./refusal { Refusal }
import ./samples { Files, example_table }

// What an exclusion does, and how it's shown.

test "an excluded report is in no total and no group, and takes no room on a line" {
  files = Files {
    returns: ["ann,business,90"],
    reports: ["A,ann,Acme,fees,70,", "B,ann,PayCo,card,100,"],
    excluded: ["A,namesake"],
  }

  outcome = audit(files.batch())
  expect outcome.totals == Totals { effective: 100, placed: 90, uncovered: 10 }
  expect outcome.returns[0].reports.map(report => report.id) == ["B"]
  expect outcome.returns[0].shortfalls
    == [Shortfall { reports: ["B"], lines: ["business"], effective: 100, declared: 90, excess: 10 }]
}

test "an excluded report doesn't count toward the largest total" {
  files = Files {
    returns: ["ann,other,5"],
    reports: ["A,ann,Acme,fees,0.01,", "B,ann,Acme,fees,92233720368547758.07,"],
    excluded: ["B,a typo"],
  }

  expect audit(files.batch()).totals.effective == 0.01
}

test "an excluded report is shown with its reason, and counts for nothing" with scenarios {
  files = Files {
    permitted: example_table,
    returns: ["ann,wages,30000", "bo,wages,52000", "bo,rents,6000"],
    reports: [
      "A1,ann,Mill,salary,30000,",
      "B1,bo,Mill,salary,48000,",
      "B2,bo,Lettings,rent,5000,",
      "B3,bo,Quay Homes,rent,7200.50,",
    ],
    excluded: ["B3,paid to a namesake"],
  }

  expect run_on(files) == CommandResult {
    stdout: """
      Return ann: covered (effective 30,000.00, placed 30,000.00, uncovered 0.00)
        Report  Payer  Category  Effective  Placed on     Amount
        A1      Mill   salary    30,000.00  wages      30,000.00

        Line    Declared   Absorbed  Unused
        wages  30,000.00  30,000.00    0.00

      Return bo: covered (effective 53,000.00, placed 53,000.00, uncovered 0.00)
        Excluded    Amount  Reason
        B3        7,200.50  paid to a namesake

        Report  Payer     Category  Effective  Placed on     Amount
        B1      Mill      salary    48,000.00  wages      48,000.00
        B2      Lettings  rent       5,000.00  rents       5,000.00

        Line    Declared   Absorbed    Unused
        wages  52,000.00  48,000.00  4,000.00
        rents   6,000.00   5,000.00  1,000.00

      2 returns, 0 flagged (effective 83,000.00, placed 83,000.00, uncovered 0.00)

      """,
  }
}

test "exclusions come just before the reports, in the order of their file" with scenarios {
  files = Files {
    permitted: example_table,
    returns: ["cy,other,5000", "cy,rents,3000", "cy,interest,40"],
    reports: [
      "C1,cy,Acme,fees,50000,", "C2,cy,Acme,fees,5000,C1", "C3,cy,PayCo,card,6000,",
      "C4,cy,Bank,interest,900,", "C5,cy,Mill,salary,21000,",
    ],
    duplicates: ["C3,C2,2000,Acme's letter,invoice 17"],
    excluded: ["C5,never worked there", "C4,\"a trust's account, not the filer's\""],
  }

  expect run_on(files) == CommandResult {
    exit_code: 1,
    stdout: """
      Return cy: SHORTFALL (effective 9,000.00, placed 8,000.00, uncovered 1,000.00)
        Reported   4,000.00  in C3
        Declared   3,000.00  on every line available: business, rents
        Shortfall  1,000.00  which no permitted placement removes

        Replaced     Amount  Corrected by
        C1        50,000.00  C2

        Removed from    Amount  Also in  Document
        C3            2,000.00  C2       Acme's letter

        Excluded     Amount  Reason
        C5        21,000.00  never worked there
        C4           900.00  a trust's account, not the filer's

        Report  Payer  Category  Effective  Placed on      Amount
        C2      Acme   fees       5,000.00  other        5,000.00
        C3      PayCo  card       4,000.00  rents        3,000.00
                                            (uncovered)  1,000.00

        Line      Declared  Absorbed  Unused
        other     5,000.00  5,000.00    0.00
        rents     3,000.00  3,000.00    0.00
        interest     40.00      0.00   40.00

      1 return, 1 flagged (effective 9,000.00, placed 8,000.00, uncovered 1,000.00)

      """,
  }
}

test "a return's only report can be excluded" with scenarios {
  files = Files {
    returns: ["di,wages,0"],
    reports: ["D1,di,Mill,salary,18000,"],
    excluded: ["12, stolen identity , D1"],
    headers: [(:excluded, "Examiner,Reason,REPORT")],
  }

  expect run_on(files) == CommandResult {
    stdout: """
      Return di: covered (effective 0.00, placed 0.00, uncovered 0.00)
        Excluded     Amount  Reason
        D1        18,000.00  stolen identity

        Line   Declared  Absorbed  Unused
        wages      0.00      0.00    0.00

      1 return, 0 flagged (effective 0.00, placed 0.00, uncovered 0.00)

      """,
  }
}

test "--json lists the exclusions of every return" with scenarios {
  files = Files {
    permitted: example_table,
    returns: ["ann,wages,30000", "bo,interest,80"],
    reports: [
      "A1,ann,Mill,salary,30000,",
      "B1,bo,Bank,interest,92.10,",
      "B2,bo,Credit Union,interest,410,",
    ],
    excluded: ["B2,paid to a namesake"],
  }

  stdout = `{"totals":{"effective":30092.10,"placed":30080.00,"uncovered":12.10},`
    + `"returns":[{"id":"ann",`
    + `"totals":{"effective":30000.00,"placed":30000.00,"uncovered":0.00},`
    + `"replaced":[],"removed":[],"excluded":[],`
    + `"reports":[{"id":"A1","payer":"Mill","category":"salary","effective":30000.00,`
    + `"placed":[{"line":"wages","amount":30000.00}],"uncovered":0.00}],`
    + `"lines":[{"line":"wages","declared":30000.00,"absorbed":30000.00,"unused":0.00,`
    + `"is_in_table":true}],"shortfalls":[]},`
    + `{"id":"bo","totals":{"effective":92.10,"placed":80.00,"uncovered":12.10},"replaced":[],`
    + `"removed":[],"excluded":[{"id":"B2","amount":410.00,"reason":"paid to a namesake"}],`
    + `"reports":[{"id":"B1","payer":"Bank","category":"interest","effective":92.10,`
    + `"placed":[{"line":"interest","amount":80.00}],"uncovered":12.10}],`
    + `"lines":[{"line":"interest","declared":80.00,"absorbed":80.00,"unused":0.00,`
    + `"is_in_table":true}],"shortfalls":[{"reports":["B1"],"lines":["interest"],`
    + `"effective":92.10,"declared":80.00,"excess":12.10}]}]}`
    + "\n"
  expect run_on(files, "--json") == CommandResult { exit_code: 1, stdout }
}

test "the worklist leaves out excluded reports" with scenarios {
  files = Files {
    permitted: example_table,
    returns: ["ann,wages,30000", "bo,interest,80", "cy,rents,1000"],
    reports: [
      "A1,ann,Mill,salary,30000.40,",
      "A2,ann,Dock,salary,9000,",
      "B1,bo,Bank,interest,192.10,",
      "B2,bo,Credit Union,interest,4100,",
      "C1,cy,Lettings,rent,1500,",
    ],
    excluded: ["A2,never worked there", "B2,paid to a namesake"],
  }

  expect run_on(files, "--worklist --rounding 0.49") == CommandResult {
    exit_code: 1,
    stdout: """
      Return cy: unexplained 499.51 (uncovered 500.00)
        Reported     1,500.00  in C1
        Declared     1,000.00  on every line available: rents
        Allowance        0.49  for rounding
        Unexplained    499.51  which no permitted placement removes

        Report  Payer     Category  Effective
        C1      Lettings  rent       1,500.00

      Return bo: unexplained 111.61 (uncovered 112.10)
        Reported     192.10  in B1
        Declared      80.00  on every line available: interest
        Allowance      0.49  for rounding
        Unexplained  111.61  which no permitted placement removes

        Report  Payer  Category  Effective
        B1      Bank   interest     192.10

      Outcome   Returns  Uncovered  Unexplained
      listed          2     612.10       611.12
      small           0       0.00         0.00
      rounding        1       0.40         0.00
      covered         0       0.00         0.00
      all             3     612.50       611.12

      """,
  }
}

// The rows that are refused.

test "an exclusion has to name a standing report, and only once" {
  (id, message) = each(
    ("X", "there's no report X"),
    ("A", "A has been replaced, so look at its correction"),
    ("B", "B is already excluded"),
  )
  files = Files {
    returns: ["ann,wages,5"],
    reports: ["A,ann,Acme,fees,70,", "B,ann,Acme,fees,7,A"],
    excluded: ["B,namesake", "{id},namesake", "Y,namesake"],
  }

  expect audit(files.batch()) fails Refusal { file: :excluded, row: 3, message }
}

test "a bad exclusion is refused with its file and row" with scenarios {
  options = each("", "--worklist")
  var files = Files {
    returns: ["ann,business,9000"],
    reports: ["A1,ann,Acme,fees,50000,", "A2,ann,PayCo,card,1000,", "A3,ann,Acme,fees,5000,A1"],
  }

  files.excluded = ["A2,paid to a namesake", "A9,paid to a namesake"]
  expect run_on(files, options) == refused("excluded.csv:3: there's no report A9")
  files.excluded = ["A1,far too large"]
  expect run_on(files, options)
    == refused("excluded.csv:2: A1 has been replaced, so look at its correction")
  files.excluded = ["A2,paid to a namesake", "A2,never had a card reader"]
  expect run_on(files, options) == refused("excluded.csv:3: A2 is already excluded")
}

test "a row that excludes part of a report doesn't exclude all of it" with scenarios {
  files = Files {
    returns: ["ann,business,0"],
    reports: ["C,ann,PayCo,card,10000,"],
    excluded: ["C,2000,part is a namesake's"],
    headers: [(:excluded, "report,amount,reason")],
  }

  message = "C was filed for 10,000.00 and not 2,000.00, and a report is only excluded whole"
  expect run_on(files, each("", "--worklist")) == refused("excluded.csv:2: {message}")
}

test "an exclusion that's meant for one return doesn't clear another" with scenarios {
  files = Files {
    returns: ["ann,business,0", "bo,business,0"],
    reports: ["A1,ann,PayCo,card,10000,", "B1,bo,Acme,fees,700,"],
    excluded: ["bo,B1,namesake", "bo,A1,namesake"],
    headers: [(:excluded, "return,report,reason")],
  }

  expect run_on(files, each("", "--worklist"))
    == refused("excluded.csv:3: A1 is a report for ann, and not for bo")
}

test "an excluded report still needs its return and its category" {
  (row, message) = each(
    ("A,an,Acme,fees,1,", "there's no return an"),
    ("A,ann,Acme,fee,1,", "the table permits no line for the category fee"),
  )
  files = Files { returns: ["ann,wages,5"], reports: [row], excluded: ["A,namesake"] }
  expect audit(files.batch()) fails Refusal { file: :reports, row: 2, message }
}

test "the command refuses an excluded report's unknown category" with scenarios {
  files = Files {
    returns: ["ann,business,10"],
    reports: ["A,ann,Acme,fees,10,", "B,ann,Lotto,prize,900,"],
    excluded: ["B,paid to a namesake"],
  }

  message = "the table permits no line for the category prize"
  expect run_on(files) == refused("reports.csv:3: {message}")
}

// Exclusions of corrections.

test "excluding a correction doesn't bring back its original" {
  files = Files {
    returns: ["ann,business,0", "bo,business,0"],
    reports: ["A,ann,Acme,fees,70,", "B,bo,Acme,fees,7,A"],
    excluded: ["B,namesake"],
  }

  outcome = audit(files.batch())
  expect outcome.totals == Totals { effective: 0, placed: 0, uncovered: 0 }
  expect outcome.returns[0].replaced == [ReplacedReport { id: "A", amount: 70, corrected_by: "B" }]
  expect outcome.returns.map(finding => finding.excluded.size) == [0, 1]
}

test "an excluded correction's original is shown as replaced, like a withdrawn report"
    with scenarios {
  files = Files {
    returns: ["ann,business,0"],
    reports: [
      "A1,ann,Acme,fees,5000,", "A2,ann,Acme,fees,6000,A1", "B1,ann,PayCo,card,40,",
      "B2,ann,PayCo,card,0,B1",
    ],
    excluded: ["A2,paid to a namesake"],
  }

  expect run_on(files) == CommandResult {
    stdout: """
      Return ann: covered (effective 0.00, placed 0.00, uncovered 0.00)
        Replaced    Amount  Corrected by
        A1        5,000.00  A2
        B1           40.00  B2

        Excluded    Amount  Reason
        A2        6,000.00  paid to a namesake

        Report  Payer  Category  Effective  Placed on  Amount
        B2      PayCo  card           0.00

        Line      Declared  Absorbed  Unused
        business      0.00      0.00    0.00

      1 return, 0 flagged (effective 0.00, placed 0.00, uncovered 0.00)

      """,
  }
}

// Exclusions of reports that have double reporting.

const fee_paid_by_card = Files {
  returns: ["ann,business,30"],
  reports: ["A,ann,Acme,fees,70,", "B,ann,PayCo,card,100,", "C,ann,Till,card,70,"],
  duplicates: ["B,A,70,letter", "C,A,70,letter"],
}

test "a payment of a report that counts can't stay in one that's excluded" {
  (ids, row, id) = each(("A", 2, "B"), ("A B", 3, "C"))
  files = Files { ..fee_paid_by_card, excluded: ids.words().map(one => "{one},namesake") }
  message = "A is excluded, so it can't keep a payment of {id}. Restate or remove this row"
  expect audit(files.batch()) fails Refusal { file: :duplicates, row, message }
}

test "the command refuses the row whose payment would stay in an excluded report" with scenarios {
  files = Files {
    returns: ["ann,business,8000"],
    reports: ["F,ann,Acme,fees,2000,", "C,ann,PayCo,card,10000,"],
    duplicates: ["C,F,2000,letter"],
    excluded: ["F,paid to a namesake"],
  }

  message = "F is excluded, so it can't keep a payment of C. Restate or remove this row"
  expect run_on(files) == refused("duplicates.csv:2: {message}")
}

test "a payment still counts once if a report that repeats it is excluded" {
  files = Files { ..fee_paid_by_card, returns: ["ann,other,70"], excluded: ["B,namesake"] }
  outcome = audit(files.batch())
  expect outcome.totals == Totals { effective: 70, placed: 70, uncovered: 0 }
  expect outcome.returns[0].removed.map(removal => removal.report) == ["B", "C"]
  expect outcome.returns[0].excluded
    == [ExcludedReport { id: "B", amount: 100, reason: "namesake" }]
}

test "a keeper can be excluded if that takes nothing from a report that counts" {
  (row, ids, effective) = each(("B,A,70,letter", "A B", 70), ("B,A,0,letter", "A", 170))
  excluded = ids.words().map(one => "{one},namesake")
  outcome = audit(Files { ..fee_paid_by_card, duplicates: [row], excluded }.batch())
  expect outcome.totals.effective.units == effective * 100
}

test "an exclusion's amount is what was filed, before double reporting is taken out"
    with scenarios {
  files = Files {
    returns: ["ann,other,70"],
    reports: ["A1,ann,Acme,fees,700,", "A2,ann,Acme,fees,70,A1", "B,ann,PayCo,card,100,"],
    duplicates: ["B,A2,70,letter"],
    excluded: ["B,the rest is a namesake's,100"],
    headers: [(:excluded, "report,reason,amount")],
  }

  stdout = `{"totals":{"effective":70.00,"placed":70.00,"uncovered":0.00},"returns":[{"id":"ann",`
    + `"totals":{"effective":70.00,"placed":70.00,"uncovered":0.00},"replaced":[{"id":"A1",`
    + `"amount":700.00,"corrected_by":"A2"}],"removed":[{"report":"B","amount":70.00,`
    + `"also_in":"A2","document":"letter"}],"excluded":[{"id":"B","amount":100.00,`
    + `"reason":"the rest is a namesake's"}],"reports":[{"id":"A2","payer":"Acme",`
    + `"category":"fees","effective":70.00,"placed":[{"line":"other","amount":70.00}],`
    + `"uncovered":0.00}],"lines":[{"line":"other","declared":70.00,"absorbed":70.00,`
    + `"unused":0.00,"is_in_table":true}],"shortfalls":[]}]}`
    + "\n"
  expect run_on(files, "--json") == CommandResult { stdout }
}
