import server/scenarios { CommandResult }
import ./audit { audit }
import ./findings { Portion, ReplacedReport, Totals }
import ./main { refused, run_on }
import ./refusal { Refusal }
import ./samples { Files }

// Each link is a report's id, and the id that it corrects or "".
fn standing_ids(links: [(Str, Str)]) -> List<Text> {
  reports = links.map(((id, corrects)) => "{id},ann,Acme,fees,1,{corrects}")
  standing(Files { reports }.batch().reports).keys()
}

test "only the last of a chain stands, whatever the order of the rows" {
  expect standing_ids([("A", ""), ("B", "A"), ("C", "B"), ("D", "")]) == ["C", "D"]
  expect standing_ids([("B", "A"), ("C", "B"), ("D", ""), ("A", "")]) == ["C", "D"]
}

test "a correction needs its original" {
  expect standing_ids([("A", ""), ("B", "a")]) fails Refusal {
    file: :reports,
    row: 3,
    message: "there's no report a to correct",
  }
}

test "two corrections of one report are refused" {
  message = "A has two corrections, so have the later one correct the earlier"
  expect standing_ids([("A", ""), ("B", "A"), ("C", "A")]) fails Refusal {
    file: :reports,
    row: 4,
    message,
  }
}

test "a circle of corrections can't make income vanish" {
  refusal = Refusal { file: :reports, row: 3, message: "the corrections of A lead back to A" }
  expect standing_ids([("Z", ""), ("A", "A")]) fails refusal
  expect standing_ids([("Z", ""), ("A", "C"), ("B", "A"), ("C", "B")]) fails refusal
}

test "a circle with a way out is refused too" {
  expect standing_ids([("A", "B"), ("B", "A"), ("C", "B")]) fails Refusal { row: 4, .. }
}

test "a correction of a stranger's report is refused at its own row, wherever that is" {
  (rows, row) = each(
    ("B,A,bo,Mill A,,ann,Acme", 2),               // It comes first.
    ("A,,ann,Acme B,A,bo,Mill C,B,bo,Mill", 3),   // It's corrected in its turn.
    ("A,,ann,Acme B,A,bo,Mill C,A,ann,Acme", 3),  // The real correction comes later.
    ("A,,ann,Acme B,A,bo,Acme C,B,ann,Mill", 4),  // It's only like the first of its chain.
  )
  files = Files {
    reports: rows.words().map(cells => "{cells},fees,1"),
    headers: [(:reports, "report,corrects,return,payer,category,amount")],
  }

  expect standing(files.batch().reports) fails Refusal { file: :reports, row, .. }
}

test "a correction replaces the amount, the category and the return" {
  files = Files {
    returns: ["ann,business,0", "bo,wages,7"],
    reports: ["A,ann,Acme,fees,70,", "B,bo,Acme,salary,7,A"],
  }

  outcome = audit(files.batch())
  expect outcome.totals == Totals { effective: 7, placed: 7, uncovered: 0 }
  expect outcome.returns[0].reports.is_empty()
  expect outcome.returns[0].replaced == [ReplacedReport { id: "A", amount: 70, corrected_by: "B" }]
  expect outcome.returns[1].reports[0].placed == [Portion { line: "wages", amount: 7 }]
}

test "nothing that was wrong with a replaced report matters" {
  files = Files {
    returns: ["ann,other,5"],
    reports: ["A,an,Acme,fee,92233720368547758.07,", "B,ann,Acme,fees,5,A"],
  }

  expect audit(files.batch()).totals == Totals { effective: 5, placed: 5, uncovered: 0 }
}

test "a mistyped correction can't cancel a stranger's report" with scenarios {
  files = Files {
    returns: ["ann,business,0", "bo,business,1100"],
    reports: ["A1,ann,Acme,fees,9000,", "B1,bo,Mill,fees,500,", "B2,bo,Mill,fees,600,A1"],
  }

  message = "A1 is Acme's report for ann, and one correction can't change both payer and return"
  expect run_on(files) == refused("reports.csv:4: {message}")
}

test "the command refuses a circle of corrections at its first row" with scenarios {
  files = Files {
    returns: ["ann,business,10"],
    reports: ["Z,ann,Acme,fees,10,", "A,ann,Acme,fees,900,B", "B,ann,Acme,fees,800,A"],
  }

  message = "the corrections of A lead back to A"
  expect run_on(files) == refused("reports.csv:3: {message}")
}

test "two corrections in turn can change both the return and the payer" with scenarios {
  files = Files {
    returns: ["ann,business,0", "bo,business,600"],
    reports: ["A1,ann,Acme,fees,900,", "A2,bo,Acme,fees,900,A1", "A3,bo,Mill,fees,600,A2"],
  }

  expect run_on(files) == CommandResult {
    stdout: """
      Return ann: covered (effective 0.00, placed 0.00, uncovered 0.00)
        Replaced  Amount  Corrected by
        A1        900.00  A2

        Line      Declared  Absorbed  Unused
        business      0.00      0.00    0.00

      Return bo: covered (effective 600.00, placed 600.00, uncovered 0.00)
        Replaced  Amount  Corrected by
        A2        900.00  A3

        Report  Payer  Category  Effective  Placed on  Amount
        A3      Mill   fees         600.00  business   600.00

        Line      Declared  Absorbed  Unused
        business    600.00    600.00    0.00

      2 returns, 0 flagged (effective 600.00, placed 600.00, uncovered 0.00)

      """,
  }
}
