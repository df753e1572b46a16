import ./refusal { Refusal }

const reports = """
  report,return,payer,category,amount,corrects
  A,ann,Acme,fees,100,
  B,ann,PayCo,card,100,
  C,ann,Bank,card,300,
  D,bo,Acme,fees,100,
  """

// Each row is a report, the one that it's also in, and an amount. Its document is a letter from the
// payer of the second.
fn amounts_after(rows: [Str]) -> List<Amount> {
  text = "report,also_in,amount,document\n"
    + rows.map(row => "{row},letter {row.split(',').list()[1]}\n").join("")
  effective_amounts(input.read_reports(reports), input.read_duplicates(text)).values()
}

test "reports that look alike both count, unless they're documented" {
  expect amounts_after([]) == [100, 100, 300, 100]
  expect amounts_after(["B,A,100"]) == [100, 0, 300, 100]
}

test "parts of one report can repeat several others" {
  expect amounts_after(["C,A,100", "C,B,0.01"]) == [100, 100, 199.99, 100]
}

test "a payment that was reported three times counts once" {
  expect amounts_after(["B,A,100", "C,A,100"]) == [100, 0, 200, 100]
}

test "a report that's left with nothing can't keep a payment" {
  message = "B keeps only 0.00, so it can't hold this payment"
  expect amounts_after(["A,B,100", "B,C,100", "C,A,100"]) fails Refusal {
    file: :duplicates,
    row: 2,
    message,
  }
}

// Each row is a report, the one that it's also in, and a document for 100 of their 200.
fn amounts_of_200_after(rows: [Str]) -> List<Amount> {
  filed = ["A", "B", "C", "D"].map(id => "{id},ann,Acme,fees,200,\n").join("")
  effective_amounts(
    input.read_reports("report,return,payer,category,amount,corrects\n{filed}"),
    input.read_duplicates(
      "report,also_in,document,amount\n" + rows.map(row => "{row},100\n").join("")
    ),
  ).values()
}

test "a payment can't be removed as often as it was reported, even if the reports hold more" {
  (rows, pair) = each(
    ("A,B,letter B,C,letter C,A,letter", "C and A"),
    ("C,A,letter D,B,letter B,C,letter A,D,letter", "A and D"),
  )
  row = rows.words().count() + 1
  expect amounts_of_200_after(rows.words().list()) fails Refusal {
    file: :duplicates,
    row,
    message: "other rows with this document already link {pair}, so a payment could be lost",
  }
}

test "a report can't lose one document's payment twice, whether or not the rows make a circle" {
  rows = each(
    "C,A,letter B,D,letter C,D,letter",
    "B,A,letter C,A,letter C,B,letter",
    "C,A,letter D,B,letter C,B,letter D,A,letter",
  )
  expect amounts_of_200_after(rows.words().list()) fails Refusal {
    file: :duplicates,
    row: 4,
    message: "this document's payment is already taken out of C."
      + " Rows about different payments need different documents",
  }
}

test "one document can cover a chain, and a circle of different payments needs a second" {
  expect amounts_of_200_after(["A,B,letter", "B,C,letter", "C,D,letter"]) == [100, 100, 100, 200]
  expect amounts_of_200_after(["A,B,letter", "B,C,letter", "C,A,invoice"]) == [100, 100, 100, 200]
}

test "a report can't keep different payments that add up to more than it has" {
  expect amounts_of_200_after(["A,D,invoice1", "B,D,invoice2", "C,D,invoice3"]) fails Refusal {
    file: :duplicates,
    row: 4,
    message: "D keeps only 200.00, so it can't hold this payment and those of other documents."
      + " Rows about one payment need the same document",
  }
}

test "a report can be filled by its payments, and rows with one document take room once" {
  expect amounts_of_200_after(["A,D,invoice1", "B,D,invoice2"]) == [100, 100, 200, 200]
  expect amounts_of_200_after(["A,D,invoice1", "B,D,invoice2", "C,D,invoice1"])
    == [100, 100, 100, 200]
}

test "a row that contradicts the reports or an earlier row is refused" {
  (row, message) = each(
    ("A,C,60.01", "A has only 60.00 left to remove"),
    ("C,B,100.01", "B keeps only 100.00, so it can't hold this payment"),
    ("A,B,40", "A and B already have a row"),
    ("B,A,40", "B and A already have a row"),
    ("C,C,1", "C can't repeat itself"),
    ("C,D,1", "C and D belong to different returns"),
    ("X,C,1", "there's no report X, or a correction replaced it"),
    ("C,X,1", "there's no report X, or a correction replaced it"),
  )
  expect amounts_after(["A,B,40", row]) fails Refusal { file: :duplicates, row: 3, message }
}

type ReportNumber = Int where 0 <= it < 3

// A payment that was really made. Its keeper reports it, and so does each of the filer's other
// reports that has a document.
data Payment { is_anns: Bool, dollars: u8, keeper: ReportNumber, documents: [Document?; 3] }
type Document = letter | statement

test "every named payment counts once, in its keeper, whatever its documents" (
  payments: List<Payment>,
) {
  var filed = "report,return,payer,category,amount,corrects\n"
  var rows = "report,also_in,amount,document,payment\n", kept = List<Int>()
  for filer in ["ann", "bo"] {
    paid = payments.filter(payment => payment.is_anns == (filer == "ann"))
    for report in 0..3 {
      own = paid.filter(payment => payment.keeper == report).sum(payment => Int(payment.dollars))
      var repeated = 0
      for name, payment in paid {
        if payment.keeper != report and payment.documents[report] is some(document) {
          rows.add("{filer}{report},{filer}{payment.keeper},{payment.dollars},{document},{name}\n")
          repeated += payment.dollars
        }
      }

      filed.add("{filer}{report},{filer},Acme,fees,{own + repeated},\n")
      kept.push(own * 100)
    }
  }

  amounts = effective_amounts(input.read_reports(filed), input.read_duplicates(rows))
  expect amounts.map((_, amount) => amount.units) == kept
}

// Each row is a report, the one that it's also in, an amount and a payment.
fn amounts_after_named(rows: [Str]) -> List<Amount> {
  text = "report,also_in,amount,payment,document\n" + rows.map(row => "{row},letter\n").join("")
  effective_amounts(input.read_reports(reports), input.read_duplicates(text)).values()
}

test "different payments may go both ways between two reports, or round three" {
  expect amounts_after_named(["A,B,10,p", "A,B,20,q", "B,A,5,r"]) == [70, 95, 300, 100]
  expect amounts_after_named(["A,B,50,p", "B,C,50,q", "C,A,50,r"]) == [50, 50, 250, 100]
}

test "a named payment is as large as its largest row" {
  expect amounts_after_named(["B,A,30,p", "C,A,60,p", "C,A,40,q"]) == [100, 70, 200, 100]
  expect amounts_after_named(["B,A,30,p", "C,A,60,p", "C,A,40.01,q"]) fails Refusal { row: 4, .. }
}

test "named payments can't take more than a report has, or what it has to keep" {
  expect amounts_after_named(["A,C,60,p", "A,C,40.01,q"]) fails Refusal { row: 3, .. }
  expect amounts_after_named(["A,B,60,p", "B,C,40.01,q"]) fails Refusal { row: 2, .. }
}

test "names of payments match exactly, apart from the spaces around them" {
  expect amounts_after_named(["A,B,10,p", "A,B,10,P"]) == [80, 100, 300, 100]
  expect amounts_after_named(["A,B,10,p", "A,B,10, p "]) fails Refusal { row: 3, .. }
}

test "the first row that contradicts its payment is the one that's refused" {
  row = each("A,B,1,p", "B,A,1,p", "B,C,1,p", "A,C,1,p")
  expect amounts_after_named([
    "A,B,1,p",
    "A,C,1,q",
    row,
    "A,C,1,q",
    "C,A,1,q",
    "X,A,1,r",
  ]) fails Refusal { row: 4, .. }
}
