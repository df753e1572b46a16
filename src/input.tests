// What each reader makes of its own file. sheet.tests has what holds in all of them.
import ./refusal { Refusal }
import ./samples { header }

const report_header = header(:reports) + "\n"

test "a table has a row for each permitted line" {
  office = read_table("category,line\nfees,business\nrent,rents\nfees,other\n")
  expect office.lines_for("fees") == ["business", "other"]
}

test "a report remembers its row, and what it corrects" {
  reports = read_reports(report_header + "\nA,ann,Acme,fees,5, \nB,ann,Acme,fees,6,A\n")
  expect reports["A"] == Report {
    row: 3,
    id: "A",
    return_id: "ann",
    payer: "Acme",
    category: "fees",
    amount: 5,
    corrects: none,
  }

  expect reports["B"].corrects == "A"
}

test "a line or a report can't be given twice" {
  expect read_returns("return,line,amount\nann,wages,1\nbo,wages,1\nann,wages,1\n") fails Refusal {
    file: :returns,
    row: 4,
    message: "return ann already has the line wages",
  }

  expect read_reports(report_header + "A,ann,Acme,fees,5,\nA,bo,Acme,fees,5,\n") fails Refusal {
    file: :reports,
    row: 3,
    message: "there's already a report A",
  }
}

test "a bad row is refused" {
  (row, message) = each(
    ("A, ,Acme,fees,5,", "the return is blank"),
    ("A,ann,Acme,fees,,", "the amount is blank"),
    ("A,ann,Acme,fees,-5,", "-5 isn't an amount, such as 0, 1200 or 1200.50"),
    ("A,ann,Acme,fees,5", "a row has a different number of cells than the header"),
    ("A,ann,Acme,fees,5,,", "a row has a different number of cells than the header"),
    (
      "A,ann,\"Acme,fees,5,",
      "a quote isn't closed, and a cell can't hold a line break, so look for a stray quote",
    ),
    ("A,ann,Ac\"me,fees,5,", "an unquoted cell contains a quote"),
    ("A,ann,\"\"Acme\r\nx\",fees,5,", "there's text after a cell's closing quote"),
  )
  expect read_reports(report_header + row) fails Refusal { file: :reports, row: 2, message }
}

test "a thousands separator isn't taken for the end of an amount" {
  expect read_returns("return,line,amount\nann,wages,1,200\n") fails Refusal { row: 2, .. }
}

test "a dot between thousands isn't taken for a decimal point" {
  expect read_returns("return,line,amount\nann,wages,12.000\n") fails Refusal {
    file: :returns,
    row: 2,
    message: "12.000 isn't an amount, such as 0, 1200 or 1200.50",
  }
}

test "double reporting needs its document" {
  expect read_duplicates("report,also_in,amount,document\nA,B,5, ") fails Refusal {
    file: :duplicates,
    row: 2,
    message: "the document is blank",
  }
}

const payment_header = "report,also_in,amount,document, Payment"

test "a row's payment is named if the file has that column, and is otherwise its document" {
  named = read_duplicates("{payment_header}\nA,B,5,letter, Invoice 1 ")
  expect named.names_payments and named.rows[0].payment == "Invoice 1"
  unnamed = read_duplicates("report,also_in,amount,document\nA,B,5,letter")
  expect not unnamed.names_payments and unnamed.rows[0].payment == "letter"
}

test "with a payment column, every row needs both its payment and its document" {
  (row, message) =
    each(("C,B,5,letter, ", "the payment is blank"), ("C,B,5,,invoice", "the document is blank"))
  expect read_duplicates("{payment_header}\nA,B,5,letter,invoice\n{row}") fails Refusal {
    file: :duplicates,
    row: 3,
    message,
  }
}

test "the payment column can't be given twice" {
  expect read_duplicates("{payment_header},payment\n") fails Refusal {
    file: :duplicates,
    row: 1,
    message: "the header has more than one column called payment",
  }
}

test "an exclusion remembers its row" {
  expect read_exclusions("Examiner,Reason,REPORT\n\n12, stolen identity , D1\n") == [
    Exclusion { row: 3, report: "D1", reason: "stolen identity", amount: none, return_id: none },
  ]
}

test "an exclusion may give its report's amount and return, or leave either blank" {
  rows = read_exclusions("report,reason, Amount,RETURN\nA,x, 12.5 , ann \nB,x,0,\nC,x, ,bo")
  expect rows.map(row => row.amount?.units) == [1250, 0, none]
  expect rows.map(row => row.return_id) == ["ann", none, "bo"]
}

test "an exclusion's amount is read like any other" {
  text = each("half", "-5", "12.000")
  expect read_exclusions("report,reason,amount\nA,namesake,{text}") fails Refusal {
    file: :excluded,
    row: 2,
    message: "{text} isn't an amount, such as 0, 1200 or 1200.50",
  }
}

test "an exclusion's amount or return can't be given twice" {
  column = each("amount", "return")
  expect read_exclusions("report,reason,{column},{column}\n") fails Refusal {
    file: :excluded,
    row: 1,
    message: "the header has more than one column called {column}",
  }
}

test "an exclusion needs its report and its reason" {
  (row, message) = each((" ,namesake", "the report is blank"), ("B, ", "the reason is blank"))
  expect read_exclusions("report,reason\nA,namesake\n{row}") fails Refusal {
    file: :excluded,
    row: 3,
    message,
  }
}
