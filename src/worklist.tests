import server/scenarios { CommandResult }
import ./main { refused, run_on }
import ./models/season { Filer, Pennies, Season }
import ./models/wording
import ./samples { Files, example_table }

fn worklist_of(drawn: Season, rounding: Rounding, minimum: Amount) -> Worklist {
  draw_up(drawn.batch(), rounding, minimum)
}

test "a worklist matches the model" (drawn: Season, rounding: Pennies, cents: u8) {
  minimum = Amount.units(cents)
  expect worklist_of(drawn, Rounding.units(rounding), minimum) == drawn.worklist(rounding, minimum)
}

// Each filer declares 0, and has one report of these cents, which has one line.
fn season_of(reported: List<Pennies>) -> Season {
  Season {
    permits: [1, 1, 1],
    filers: reported.map(cents => Filer {
      dollars: [none; 5],
      cents: none,
      reports: [(0, 0, cents)],
    }),
  }
}

test "each outcome begins at its exact cent" {
  outcomes = worklist_of(season_of([0, 1, 49, 50, 58, 59]), 0.49, 0.10).outcomes
  expect outcomes == [
    Tally { outcome: "listed", returns: 1, uncovered: 0.59, unexplained: 0.10 },
    Tally { outcome: "small", returns: 2, uncovered: 1.08, unexplained: 0.10 },
    Tally { outcome: "rounding", returns: 2, uncovered: 0.50, unexplained: 0 },
    Tally { outcome: "covered", returns: 1, uncovered: 0, unexplained: 0 },
    Tally { outcome: "all", returns: 6, uncovered: 2.17, unexplained: 0.20 },
  ]
}

test "many ties keep the order of the returns file" {
  drawn = season_of(List.filled_by(100, at => at * 7 % 4))
  expect worklist_of(drawn, 0, 0) == drawn.worklist(0, 0)
}

test "with no rounding and no minimum, the flagged returns are listed" (drawn: Season) {
  flagged = audit(drawn.batch()).returns.filter(finding => finding.is_flagged())
  listed = worklist_of(drawn, 0, 0).returns
  expect Map.of(listed, shown => (shown.id, shown.unexplained))
    == Map.of(flagged, finding => (finding.id, finding.totals.uncovered))
}

// The worklist as the command prints it.

test "the worklist has the real shortfalls, largest first, and counts every return" with scenarios {
  files = Files {
    permitted: example_table,
    returns: [
      "ann,business,9000",
      "ann,other,4000",
      "bo,wages,52000",
      "bo,business,7000",
      "bo,rents,6000",
      "cy,wages,31000",
      "di,interest,80",
      "ed,Business,7000",
    ],
    reports: [
      "A1,ann,Acme,fees,50000,",
      "A2,ann,PayCo,card,10000,",
      "A3,ann,Acme,fees,5000,A1",
      "B1,bo,Mill,salary,48000,",
      "B2,bo,PayCo,card,9500.25,",
      "B3,bo,Lettings,rent,5000,",
      "C1,cy,Mill,salary,31000.49,",
      "D1,di,Bank,interest,92.10,",
      "E1,ed,Acme,fees,7000,",
    ],
    duplicates: ["A2,A3,2000,Acme's letter,invoice 17"],
  }

  expect run_on(files, "--worklist --rounding 0.49 --minimum 50") == CommandResult {
    exit_code: 1,
    stdout: """
      Return ed: unexplained 6,999.02 (uncovered 7,000.00)
        Reported     7,000.00  in E1
        Declared         0.00  on every line available: business, other
        Allowance        0.98  for rounding
        Unexplained  6,999.02  which no permitted placement removes

        Report  Payer  Category  Effective
        E1      Acme   fees       7,000.00

        Not in the table  Declared
        Business          7,000.00

      Return bo: unexplained 1,499.27 (uncovered 1,500.25)
        Reported     14,500.25  in B2, B3
        Declared     13,000.00  on every line available: business, rents
        Allowance         0.98  for rounding
        Unexplained   1,499.27  which no permitted placement removes

        Report  Payer     Category  Effective
        B2      PayCo     card       9,500.25
        B3      Lettings  rent       5,000.00

      Outcome   Returns  Uncovered  Unexplained
      listed          2   8,500.25     8,498.29
      small           1      12.10        11.61
      rounding        1       0.49         0.00
      covered         1       0.00         0.00
      all             5   8,512.84     8,509.90

      """,
  }
}

test "a line has one allowance, which only its own reports can use" with scenarios {
  files = Files {
    permitted: example_table,
    returns: ["ann,business,50", "ann,rents,100", "bo,wages,300"],
    reports: [
      "A1,ann,PayCo,card,50.10,",
      "A2,ann,Lettings,rent,100.80,",
      "B1,bo,Mill,salary,100.30,",
      "B2,bo,Shop,salary,200.30,",
    ],
  }

  expect run_on(files, "--worklist --rounding 0.49") == CommandResult {
    exit_code: 1,
    stdout: """
      Return ann: unexplained 0.31 (uncovered 0.90)
        Reported     100.80  in A2
        Declared     100.00  on every line available: rents
        Allowance      0.49  for rounding
        Unexplained    0.31  which no permitted placement removes

        Report  Payer     Category  Effective
        A2      Lettings  rent         100.80

      Return bo: unexplained 0.11 (uncovered 0.60)
        Reported     300.60  in B1, B2
        Declared     300.00  on every line available: wages
        Allowance      0.49  for rounding
        Unexplained    0.11  which no permitted placement removes

        Report  Payer  Category  Effective
        B1      Mill   salary       100.30
        B2      Shop   salary       200.30

      Outcome   Returns  Uncovered  Unexplained
      listed          2       1.50         0.42
      small           0       0.00         0.00
      rounding        0       0.00         0.00
      covered         0       0.00         0.00
      all             2       1.50         0.42

      """,
  }
}

test "with nobody listed, there's just the summary, and it exits with 0" with scenarios {
  files = Files {
    permitted: example_table,
    returns: ["ann,wages,100", "bo,business,200", "cy,wages,100", "di,wages,92233720368547758"],
    reports: [
      "A1,ann,Bank,interest,0.40,",
      "B1,bo,Acme,fees,200.98,",
      "C1,cy,Mill,salary,110.48,",
      "D1,di,Mill,salary,5,",
    ],
  }

  expect run_on(files, "--worklist --rounding 0.49 --minimum 10") == CommandResult {
    stdout: """
      Outcome   Returns  Uncovered  Unexplained
      listed          0       0.00         0.00
      small           1      10.48         9.99
      rounding        2       1.38         0.00
      covered         1       0.00         0.00
      all             4      11.86         9.99

      """,
  }
}

test "a return with cents has no allowance, and ties keep the order of the returns file"
    with scenarios {
  files = Files {
    permitted: example_table,
    returns: [
      "zoe,wages,100", "zoe,tips,5.25", "ann,wages,100", "ann,interest,3.50", "bo,wages,100.00",
    ],
    reports: [
      "A1,ann,Mill,salary,100.30,", "B1,bo,Mill,salary,100.99,", "Z1,zoe,Mill,salary,100.30,",
    ],
  }

  expect run_on(files, "--worklist --rounding 0.99") == CommandResult {
    exit_code: 1,
    stdout: """
      Return zoe: unexplained 0.30 (uncovered 0.30)
        Reported     100.30  in Z1
        Declared     100.00  on every line available: wages
        Allowance      0.00  for rounding
        Unexplained    0.30  which no permitted placement removes

        Report  Payer  Category  Effective
        Z1      Mill   salary       100.30

        Not in the table  Declared
        tips                  5.25

      Return ann: unexplained 0.30 (uncovered 0.30)
        Reported     100.30  in A1
        Declared     100.00  on every line available: wages
        Allowance      0.00  for rounding
        Unexplained    0.30  which no permitted placement removes

        Report  Payer  Category  Effective
        A1      Mill   salary       100.30

      Outcome   Returns  Uncovered  Unexplained
      listed          2       0.60         0.60
      small           0       0.00         0.00
      rounding        1       0.99         0.00
      covered         0       0.00         0.00
      all             3       1.59         0.60

      """,
  }
}

test "the minimum goes by the whole return, and not by each group" with scenarios {
  files = Files {
    permitted: example_table,
    returns: ["ann,wages,100", "ann,interest,20", "ann,rents,500"],
    reports: [
      "A1,ann,Bank,interest,24.49,",
      "A2,ann,Lettings,rent,500.20,",
      "A3,ann,Mill,salary,106.49,",
    ],
  }

  expect run_on(files, "--worklist --minimum 10 --rounding 0.49") == CommandResult {
    exit_code: 1,
    stdout: """
      Return ann: unexplained 10.00 (uncovered 11.18)
        Reported     24.49  in A1
        Declared     20.00  on every line available: interest
        Allowance     0.49  for rounding
        Unexplained   4.00  which no permitted placement removes

        Reported     106.49  in A3
        Declared     100.00  on every line available: wages
        Allowance      0.49  for rounding
        Unexplained    6.00  which no permitted placement removes

        Report  Payer  Category  Effective
        A1      Bank   interest      24.49
        A3      Mill   salary       106.49

      Outcome   Returns  Uncovered  Unexplained
      listed          1      11.18        10.00
      small           0       0.00         0.00
      rounding        0       0.00         0.00
      covered         0       0.00         0.00
      all             1      11.18        10.00

      """,
  }
}

test "a spreadsheet's export gets its worklist, where allowances split a group" with scenarios {
  files = Files {
    permitted: ["card,business", "rent,rents", "fees,business", "fees,rents", "fees,other"],
    returns: ["1000,ann,business\r", "2000.0000, ann ,rents\r", ""],
    reports: [
      "PayCo,K,ann,card,1200,,\r",
      "Acme,F,ann,fees,0.4,,small\r",
      "\"Quay, Ltd\",R,ann,rent,2050.25,,\r",
      "",
    ],
    headers: [
      (:returns, "\u{feff}Amount,Return,Line\r"),
      (:reports, "Payer,Report,Return,Category,Amount,Corrects,Note\r"),
    ],
  }

  expect run_on(files, "--worklist --rounding 0.49") == CommandResult {
    exit_code: 1,
    stdout: """
      Return ann: unexplained 249.27 (uncovered 250.65)
        Reported     1,200.00  in K
        Declared     1,000.00  on every line available: business
        Allowance        0.49  for rounding
        Unexplained    199.51  which no permitted placement removes

        Reported     2,050.25  in R
        Declared     2,000.00  on every line available: rents
        Allowance        0.49  for rounding
        Unexplained     49.76  which no permitted placement removes

        Report  Payer      Category  Effective
        K       PayCo      card       1,200.00
        R       Quay, Ltd  rent       2,050.25

      Outcome   Returns  Uncovered  Unexplained
      listed          1     250.65       249.27
      small           0       0.00         0.00
      rounding        0       0.00         0.00
      covered         0       0.00         0.00
      all             1     250.65       249.27

      """,
  }
}

test "--json prints the worklist for other programs" with scenarios {
  files = Files {
    permitted: example_table,
    returns: ["ann,business,300", "ann,Rents,40", "bo,wages,10"],
    reports: [
      "A1,ann,Acme,fees,2000,",
      "A2,ann,PayCo,card,300.75,",
      "A3,ann,Acme,fees,200,A1",
      "B1,bo,Mill,salary,10.49,",
    ],
    duplicates: ["A2,A3,100,Acme's letter,invoice 17"],
  }

  stdout = `{"outcomes":[{"outcome":"listed","returns":1,"uncovered":100.75,"unexplained":99.28},`
    + `{"outcome":"small","returns":0,"uncovered":0.00,"unexplained":0.00},`
    + `{"outcome":"rounding","returns":1,"uncovered":0.49,"unexplained":0.00},`
    + `{"outcome":"covered","returns":0,"uncovered":0.00,"unexplained":0.00},`
    + `{"outcome":"all","returns":2,"uncovered":101.24,"unexplained":99.28}],`
    + `"returns":[{"id":"ann","unexplained":99.28,"uncovered":100.75,`
    + `"groups":[{"reports":["A2","A3"],`
    + `"lines":["business","rents","other"],`
    + `"effective":400.75,"declared":300.00,"allowance":1.47,"unexplained":99.28}],`
    + `"reports":[{"id":"A2","payer":"PayCo","category":"card","effective":200.75},`
    + `{"id":"A3","payer":"Acme","category":"fees","effective":200.00}],`
    + `"not_in_table":[{"line":"Rents","declared":40.00}]}]}`
    + "\n"
  expect run_on(files, "--worklist --rounding 0.49 --json")
    == CommandResult { exit_code: 1, stdout }
}

test "the worklist's JSON, text and exit code match the model" (
  drawn: Season,
  rounding: Pennies,
  cents: u8,
) with scenarios {
  minimum = Amount.units(cents)
  expected = drawn.worklist(rounding, minimum)
  options = "--worklist --rounding {Amount.units(rounding)} --minimum {minimum}"
  exit_code: u8 = if expected.outcomes[0].returns > 0 { 1 } else { 0 }
  expect run_on(drawn.files(), "{options} --json")
    == CommandResult { exit_code, stdout: json.encode(expected) + "\n" }

  as_text = run_on(drawn.files(), options)
  expect wording.single_spaced(as_text.stdout) == wording.worklist_lines(expected)
  expect as_text.exit_code == exit_code
}

// The worklist's options.

const a_dollar_short = Files { returns: ["ann,wages,0"], reports: ["A1,ann,Mill,salary,1,"] }

test "--rounding and --minimum are refused without --worklist" with scenarios {
  expect run_on(a_dollar_short, "{each("--rounding", "--minimum")} {each("0", "0.49")}")
    == refused("--rounding and --minimum only go with --worklist (see --help)")
}

test "--rounding and --minimum are written as amounts are in the files" with scenarios {
  option = each("--rounding", "--minimum")
  expect run_on(a_dollar_short, "--worklist {option}={each("", "-1", "1e-1", "0.490", "0,49")}")
    == refused("{option} must be an amount, such as 0.49 or 50 (see --help)")
  expect run_on(a_dollar_short, "--worklist {option} 0.9900").exit_code == 1
}

test "a whole dollar isn't rounding" with scenarios {
  expect run_on(a_dollar_short, "--worklist --rounding 1")
    == refused("--rounding: can't be above 0.99 (see --help)")
}

test "--rounding and --minimum are 0 if they're left out" with scenarios {
  files = Files { returns: ["ann,wages,100"], reports: ["A1,ann,Mill,salary,100.01,"] }
  ran = run_on(files, "--worklist")
  expect ran.exit_code == 1
  expect ran.stdout.starts_with("Return ann: unexplained 0.01 (uncovered 0.01)\n")
}
