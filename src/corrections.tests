import ./refusal { Refusal }
import ./samples { Files }

// Each link is a report's id, and the id that it corrects or "".
fn standing_ids(links: [(Str, Str)]) -> List<Text> {
  reports = links.map(((id, corrects)) => "{id},ann,Acme,fees,1,{corrects}")
  standing(Files { reports }.batch().reports).keys()
}

test "only the last of a chain stands, whatever the order of the rows" {
  expect standing_ids([("A", ""), ("B", "A"), ("C", "B"), ("D", "")]) == ["C", "D"]
  expect standing_ids([("B", "A"), ("C", "B"), ("D", ""), ("A", "")]) == ["C", "D"]
}

test "a correction needs its original" {
  expect standing_ids([("A", ""), ("B", "a")]) fails Refusal {
    file: :reports,
    row: 3,
    message: "there's no report a to correct",
  }
}

test "two corrections of one report are refused" {
  message = "A has two corrections, so have the later one correct the earlier"
  expect standing_ids([("A", ""), ("B", "A"), ("C", "A")]) fails Refusal {
    file: :reports,
    row: 4,
    message,
  }
}

test "a circle of corrections can't make income vanish" {
  refusal = Refusal { file: :reports, row: 3, message: "the corrections of A lead back to A" }
  expect standing_ids([("Z", ""), ("A", "A")]) fails refusal
  expect standing_ids([("Z", ""), ("A", "C"), ("B", "A"), ("C", "B")]) fails refusal
}

test "a circle with a way out is refused too" {
  expect standing_ids([("A", "B"), ("B", "A"), ("C", "B")]) fails Refusal { row: 4, .. }
}

test "a correction of a stranger's report is refused at its own row, wherever that is" {
  (rows, row) = each(
    ("B,A,bo,Mill A,,ann,Acme", 2),               // It comes first.
    ("A,,ann,Acme B,A,bo,Mill C,B,bo,Mill", 3),   // It's corrected in its turn.
    ("A,,ann,Acme B,A,bo,Mill C,A,ann,Acme", 3),  // The real correction comes later.
    ("A,,ann,Acme B,A,bo,Acme C,B,ann,Mill", 4),  // It's only like the first of its chain.
  )
  files = Files {
    reports: rows.words().map(cells => "{cells},fees,1"),
    headers: [(:reports, "report,corrects,return,payer,category,amount")],
  }

  expect standing(files.batch().reports) fails Refusal { file: :reports, row, .. }
}
