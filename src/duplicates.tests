import server/scenarios { CommandResult }
import ./audit { audit }
import ./findings { Removal, Totals }
import ./main { refused, run_on }
import ./refusal { Refusal }
import ./samples { Files, example_table }

const mixed_reports: List<Text> = [
  "A,ann,Acme,fees,100,", "B,ann,PayCo,card,100,", "C,ann,Bank,card,300,", "D,bo,Acme,fees,100,",
]

const four_of_200: List<Text> = ["A", "B", "C", "D"].map(id => "{id},ann,Acme,fees,200,")

// What's left of each report. A row is a report, the one that it's also in, an amount, a document
// and perhaps a payment.
fn amounts_after(duplicates: List<Text>, reports: List<Text> = mixed_reports) -> List<Amount> {
  batch = Files { reports, duplicates }.batch()
  effective_amounts(batch.reports, batch.duplicates).values()
}

// What a row does, and what it has to agree with.

test "reports that look alike both count, unless they're documented" {
  expect amounts_after([]) == [100, 100, 300, 100]
  expect amounts_after(["B,A,100,letter A"]) == [100, 0, 300, 100]
}

test "parts of one report can repeat several others" {
  expect amounts_after(["C,A,100,letter A", "C,B,0.01,letter B"]) == [100, 100, 199.99, 100]
}

test "a payment that was reported three times counts once" {
  expect amounts_after(["B,A,100,letter A", "C,A,100,letter A"]) == [100, 0, 200, 100]
}

test "a report that's left with nothing can't keep a payment" {
  message = "B keeps only 0.00, so it can't hold this payment"
  expect amounts_after(["A,B,100,letter B", "B,C,100,letter C", "C,A,100,letter A"]) fails Refusal {
    file: :duplicates,
    row: 2,
    message,
  }
}

test "a row that contradicts the reports or an earlier row is refused" {
  (row, message) = each(
    ("A,C,60.01,letter C", "A has only 60.00 left to remove"),
    ("C,B,100.01,letter B", "B keeps only 100.00, so it can't hold this payment"),
    ("A,B,40,letter B", "A and B already have a row"),
    ("B,A,40,letter A", "B and A already have a row"),
    ("C,C,1,letter C", "C can't repeat itself"),
    ("C,D,1,letter D", "C and D belong to different returns"),
    ("X,C,1,letter C", "there's no report X, or a correction replaced it"),
    ("C,X,1,letter X", "there's no report X, or a correction replaced it"),
  )
  expect amounts_after(["A,B,40,letter B", row]) fails Refusal {
    file: :duplicates,
    row: 3,
    message,
  }
}

test "a repeated payment is only refused if no earlier row or other rule of its own row is broken" {
  (rows, message) = each(
    ("A,B,1,letter C,C,1,letter A,C,1,letter", "C can't repeat itself"),
    ("A,B,1,letter A,B,1,letter", "A and B already have a row"),
    ("A,B,1,letter,p C,C,1,letter,q A,B,1,letter,p", "C can't repeat itself"),
    (
      "A,B,1,letter,p A,C,1,letter,p",
      "the payment p already stays in B, and all its rows need the same also_in",
    ),
  )
  expect amounts_after(rows.words().map(one => Text(one))) fails Refusal {
    file: :duplicates,
    row: 3,
    message,
  }
}

test "a payment that was reported twice has the lines of the report that keeps it" {
  var files = Files {
    returns: ["ann,business,30", "ann,other,70"],
    reports: ["A,ann,Acme,fees,70,", "B,ann,PayCo,card,100,"],
    duplicates: ["B,A,70,letter"],
  }

  finding = audit(files.batch()).returns[0]
  expect finding.totals == Totals { effective: 100, placed: 100, uncovered: 0 }
  expect finding.removed == [Removal { report: "B", amount: 70, also_in: "A", document: "letter" }]

  files.duplicates = ["A,B,70,letter"]
  expect audit(files.batch()).totals.uncovered == 70
}

test "double reporting is documented against a correction, and not its original" {
  var files = Files {
    returns: ["ann,business,100"],
    reports: ["A,ann,Acme,fees,70,", "B,ann,PayCo,card,100,", "C,ann,Acme,fees,60,A"],
    duplicates: ["B,C,60,letter"],
  }

  expect audit(files.batch()).totals.effective == 100

  files.duplicates = [each("B,A,70,letter", "A,B,70,letter")]
  expect audit(files.batch()) fails Refusal {
    file: :duplicates,
    row: 2,
    message: "there's no report A, or a correction replaced it",
  }
}

// With no payment column, each document is one payment.

test "a payment can't be removed as often as it was reported, even if the reports hold more" {
  (rows, pair) = each(
    ("A,B,100,letter B,C,100,letter C,A,100,letter", "C and A"),
    ("C,A,100,letter D,B,100,letter B,C,100,letter A,D,100,letter", "A and D"),
  )
  row = rows.words().count() + 1
  expect amounts_after(rows.words().map(one => Text(one)), four_of_200) fails Refusal {
    file: :duplicates,
    row,
    message: "other rows with this document already link {pair}, so a payment could be lost",
  }
}

test "a report can't lose one document's payment twice, whether or not the rows make a circle" {
  rows = each(
    "C,A,100,letter B,D,100,letter C,D,100,letter",
    "B,A,100,letter C,A,100,letter C,B,100,letter",
    "C,A,100,letter D,B,100,letter C,B,100,letter D,A,100,letter",
  )
  expect amounts_after(rows.words().map(one => Text(one)), four_of_200) fails Refusal {
    file: :duplicates,
    row: 4,
    message: "this document's payment is already taken out of C."
      + " Rows about different payments need different documents",
  }
}

test "one document can cover a chain, and a circle of different payments needs a second" {
  expect amounts_after(["A,B,100,letter", "B,C,100,letter", "C,D,100,letter"], four_of_200)
    == [100, 100, 100, 200]
  expect amounts_after(["A,B,100,letter", "B,C,100,letter", "C,A,100,invoice"], four_of_200)
    == [100, 100, 100, 200]
}

test "a report can't keep different payments that add up to more than it has" {
  expect amounts_after(
    ["A,D,100,invoice1", "B,D,100,invoice2", "C,D,100,invoice3"],
    four_of_200,
  ) fails Refusal {
    file: :duplicates,
    row: 4,
    message: "D keeps only 200.00, so it can't hold this payment and those of other documents."
      + " Rows about one payment need the same document",
  }
}

test "a report can be filled by its payments, and rows with one document take room once" {
  expect amounts_after(["A,D,100,invoice1", "B,D,100,invoice2"], four_of_200)
    == [100, 100, 200, 200]
  expect amounts_after(["A,D,100,invoice1", "B,D,100,invoice2", "C,D,100,invoice1"], four_of_200)
    == [100, 100, 100, 200]
}

test "the command refuses a circle under one document at the row that closes it" with scenarios {
  files = Files {
    returns: ["ann,business,300"],
    reports: ["A,ann,Acme,fees,200,", "B,ann,Mill,fees,200,", "C,ann,PayCo,card,200,"],
    duplicates: ["A,B,100,letter", "B,C,100,letter", "C,A,100,letter"],
  }

  message = "other rows with this document already link C and A, so a payment could be lost"
  expect run_on(files) == refused("duplicates.csv:4: {message}")
}

test "one document's payment can't be taken out of a report twice" with scenarios {
  files = Files {
    returns: ["ann,business,100", "ann,other,200"],
    reports: ["A,ann,Acme,fees,300,", "B,ann,PayCo,card,100,", "C,ann,Till,card,100,"],
    duplicates: ["A,B,100,letter", "A,C,100,letter"],
  }

  message = "this document's payment is already taken out of A."
    + " Rows about different payments need different documents"
  expect run_on(files) == refused("duplicates.csv:3: {message}")
}

test "a document can take its payment out of two reports, and a report can have two documents"
    with scenarios {
  files = Files {
    returns: ["ann,other,300"],
    reports: [
      "A,ann,Acme,fees,250,", "B,ann,PayCo,card,100,", "C,ann,Till,card,150,",
      "D,ann,Mill,fees,50,",
    ],
    duplicates: ["B,A,100,letter", "C,A,100,letter", "C,D,50,email", ",,,"],
  }

  expect run_on(files) == CommandResult {
    stdout: """
      Return ann: covered (effective 300.00, placed 300.00, uncovered 0.00)
        Removed from  Amount  Also in  Document
        B             100.00  A        letter
        C             100.00  A        letter
        C              50.00  D        email

        Report  Payer  Category  Effective  Placed on  Amount
        A       Acme   fees         250.00  other      250.00
        B       PayCo  card           0.00
        C       Till   card           0.00
        D       Mill   fees          50.00  other       50.00

        Line   Declared  Absorbed  Unused
        other    300.00    300.00    0.00

      1 return, 0 flagged (effective 300.00, placed 300.00, uncovered 0.00)

      """,
  }
}

// With a payment column, the document decides nothing.

test "different payments may go both ways between two reports, or round three" {
  expect amounts_after(["A,B,10,letter,p", "A,B,20,letter,q", "B,A,5,letter,r"])
    == [70, 95, 300, 100]
  expect amounts_after(["A,B,50,letter,p", "B,C,50,letter,q", "C,A,50,letter,r"])
    == [50, 50, 250, 100]
}

test "a named payment is as large as its largest row" {
  expect amounts_after(["B,A,30,letter,p", "C,A,60,letter,p", "C,A,40,letter,q"])
    == [100, 70, 200, 100]
  expect amounts_after(["B,A,30,letter,p", "C,A,60,letter,p", "C,A,40.01,letter,q"]) fails Refusal {
    row: 4,
    ..,
  }
}

test "named payments can't take more than a report has, or what it has to keep" {
  expect amounts_after(["A,C,60,letter,p", "A,C,40.01,letter,q"]) fails Refusal { row: 3, .. }
  expect amounts_after(["A,B,60,letter,p", "B,C,40.01,letter,q"]) fails Refusal { row: 2, .. }
}

test "names of payments match exactly, apart from the spaces around them" {
  expect amounts_after(["A,B,10,letter,p", "A,B,10,letter,P"]) == [80, 100, 300, 100]
  expect amounts_after(["A,B,10,letter,p", "A,B,10,letter, p "]) fails Refusal { row: 3, .. }
}

test "the first row that contradicts its payment is the one that's refused" {
  row = each("A,B,1,letter,p", "B,A,1,letter,p", "B,C,1,letter,p", "A,C,1,letter,p")
  expect amounts_after([
    "A,B,1,letter,p",
    "A,C,1,letter,q",
    row,
    "A,C,1,letter,q",
    "C,A,1,letter,q",
    "X,A,1,letter,r",
  ]) fails Refusal { row: 4, .. }
}

type ReportNumber = Int where 0 <= it < 3

// A payment that was really made. Its keeper reports it, and so does each of the filer's other
// reports that has a document.
data Payment { is_anns: Bool, dollars: u8, keeper: ReportNumber, documents: [Document?; 3] }
type Document = letter | statement

test "every named payment counts once, in its keeper, whatever its documents" (
  payments: List<Payment>,
) {
  var filed = List<Text>(), rows = List<Text>(), kept = List<Int>()
  for filer in ["ann", "bo"] {
    paid = payments.filter(payment => payment.is_anns == (filer == "ann"))
    for report in 0..3 {
      own = paid.filter(payment => payment.keeper == report).sum(payment => Int(payment.dollars))
      var repeated = 0
      for name, payment in paid {
        if payment.keeper != report and payment.documents[report] is some(document) {
          rows.push("{filer}{report},{filer}{payment.keeper},{payment.dollars},{document},{name}")
          repeated += payment.dollars
        }
      }

      filed.push("{filer}{report},{filer},Acme,fees,{own + repeated},")
      kept.push(own * 100)
    }
  }

  expect amounts_after(rows, filed).map(amount => amount.units) == kept
}

test "two payments under one document both need room" with scenarios {
  files = Files {
    returns: ["ann,business,100"],
    reports: ["A,ann,Acme,fees,100,", "B,ann,Mill,fees,100,", "C,ann,PayCo,card,100,"],
    duplicates: ["A,C,100,bank statement,invoice 1", "B,C,100,bank statement,invoice 2"],
  }

  message = "C keeps only 100.00, so it can't hold this payment and the others that stay in it"
  expect run_on(files) == refused("duplicates.csv:3: {message}")
}

test "one payment under several documents can't go round in a circle" with scenarios {
  files = Files {
    returns: ["ann,business,300"],
    reports: ["A,ann,Acme,fees,200,", "B,ann,Mill,fees,200,", "C,ann,PayCo,card,200,"],
    duplicates: [
      "A,B,100,letter,invoice 1",
      "B,C,100,email,invoice 1",
      "C,A,100,receipt,invoice 1",
    ],
  }

  message = "the payment invoice 1 already stays in B, and all its rows need the same also_in"
  expect run_on(files) == refused("duplicates.csv:3: {message}")
}

test "one payment can't be taken out of a report twice" with scenarios {
  files = Files {
    returns: ["ann,business,300"],
    reports: ["A,ann,Acme,fees,200,", "C,ann,PayCo,card,300,"],
    duplicates: ["C,A,100,Acme's letter,invoice 1", "C,A,100,PayCo's letter,invoice 1"],
  }

  expect run_on(files)
    == refused("duplicates.csv:3: the payment invoice 1 is already taken out of C")
}

test "a payment may have two documents, and two reports may share two payments" with scenarios {
  files = Files {
    permitted: example_table,
    returns: ["ann,business,100", "bo,rents,150", "bo,other,300"],
    reports: [
      "A,ann,PayCo,card,100,", "B,ann,Till,card,100,", "C,ann,Acme,fees,100,",
      "D,bo,PayCo,card,500,", "E,bo,Mill,fees,300,",
    ],
    duplicates: [
      "A,C,100,letter,invoice 1",
      "B,C,100,email,invoice 1",
      "D,E,100,statement,invoice 1",
      "D,E,200,statement,invoice 2",
    ],
  }

  expect run_on(files) == CommandResult {
    exit_code: 1,
    stdout: """
      Return ann: covered (effective 100.00, placed 100.00, uncovered 0.00)
        Removed from  Amount  Also in  Document
        A             100.00  C        letter
        B             100.00  C        email

        Report  Payer  Category  Effective  Placed on  Amount
        A       PayCo  card           0.00
        B       Till   card           0.00
        C       Acme   fees         100.00  business   100.00

        Line      Declared  Absorbed  Unused
        business    100.00    100.00    0.00

      Return bo: SHORTFALL (effective 500.00, placed 450.00, uncovered 50.00)
        Reported   200.00  in D
        Declared   150.00  on every line available: business, rents
        Shortfall   50.00  which no permitted placement removes

        Removed from  Amount  Also in  Document
        D             100.00  E        statement
        D             200.00  E        statement

        Report  Payer  Category  Effective  Placed on    Amount
        D       PayCo  card         200.00  rents        150.00
                                            (uncovered)   50.00
        E       Mill   fees         300.00  other        300.00

        Line   Declared  Absorbed  Unused
        rents    150.00    150.00    0.00
        other    300.00    300.00    0.00

      2 returns, 1 flagged (effective 600.00, placed 550.00, uncovered 50.00)

      """,
  }
}
