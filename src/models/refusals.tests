// Edits a valid batch at random, and compares what's refused with a model that's written from
// README.md and NOTES.md. The model reads the cells itself, and shares no code with the program.
import ../audit { audit }
import ../refusal { InputFile }
import ../samples { Files, full_header }

// The rows of each file, in the order of InputFile.
type Row = List<Text>
type Cells = List<List<Row>>

fn rows_of(text: Str) -> List<Row> {
  text.words().map(row => row.split(',').map(cell => Text(cell)))
}

table Exclusions         | rows: Str {
  no_rows                | ""
  plain                  | "F,namesake H,namesake"
  with_amount_and_return | "F,namesake,2,ann H,namesake,1,bo"
}

fn valid_files(names_payments: Bool, exclusions: Exclusions) -> Cells {
  [
    rows_of("fees,business card,business card,other"),
    rows_of("ann,business,2 ann,other,1 bo,business,1"),
    rows_of("A,ann,Acme,fees,3, B,ann,Acme,card,2, C,ann,Acme,card,3,D")
      + rows_of("D,bo,Acme,fees,1, E,bo,Acme,fees,1, F,ann,Acme,fees,2, H,bo,Acme,card,1,"),
    if names_payments {
      rows_of("A,B,1,letter,p C,A,1,letter,q F,A,1,invoice,q H,E,1,letter,p")
    } else {
      rows_of("A,B,1,letter C,A,1,letter F,A,1,invoice")
    },
    rows_of(exclusions.rows),
  ]
}

// An optional column is left off if the rows have no cell for it.
fn columns_of(files: Cells, file: InputFile) -> List<Text> {
  columns = rows_of(full_header(file))[0]
  columns[..files[Int(file)].first()?.size else columns.size]
}

const largest = "92233720368547758.07"

// What an edit may put in a column.
fn choices(column: Str) -> List<Text> {
  match column {
    "category" => ["fees", "card", "rent", "Fees", ""]
    "line" => ["business", "other", "gifts", "Business", ""]
    "return" => ["ann", "bo", "cy", "Ann", ""]
    "payer" => ["Acme", "Mill", ""]
    "amount" => ["1", "0", "2", "3", largest, "-1", "0.001", ""]
    "document" => ["letter", "invoice", ""]
    "payment" => ["p", "q", "P", "letter", ""]
    "reason" => ["namesake", ""]
    else => ["C", "B", "A", "D", "E", "F", "G", ""]
  }
}

fn cents(amount: Str) -> i128? {
  if amount == largest { return Int.max_value() }
  i128(try amount.parse_digits(10)) * 100
}

// The numbers wrap around. An edit that's made `on_copy` leaves the row, and adds the edited one.
data Edit { file: InputFile, row: u8, column: u8, choice: u8, on_copy: Bool }

fn apply(edit files: Cells, change: Edit) {
  columns = columns_of(files, change.file)
  edit rows = files[Int(change.file)]
  if rows.is_empty() { return }
  var at = Int(change.row) % rows.size
  if change.on_copy {
    rows.push(rows[at])
    at = rows.size - 1
  }

  column = Int(change.column) % columns.size
  cells = choices(columns[column])
  rows[at][column] = cells[Int(change.choice) % cells.size]
}

// A file, and a row's number in it. The header is row 1.
type Fault = (InputFile, Int)

fn faults_in(files: Cells, file: InputFile, is_faulty: fn(Row, [Row]) -> Bool) -> List<Fault> {
  var faults = List<Fault>()
  rows = files[Int(file)]
  for at, row in rows {
    if is_faulty(row, rows[..at]) { faults.push((file, at + 2)) }
  }

  faults
}

fn is_respelled(row: Row, earlier: [Row], column: Size) -> Bool {
  name = row[column]
  earlier.any(other => other[column] != name and other[column].upper_ascii() == name.upper_ascii())
}

fn unreadable_rows(files: Cells) -> List<Fault> {
  faults_in(files, :permitted, (row, earlier) => {
    row.has("") or is_respelled(row, earlier, 0) or is_respelled(row, earlier, 1)
  })
    + faults_in(files, :returns, (row, earlier) => {
      row.has("")
        or cents(row[2]) is none
        or earlier.any(other => other[..2] == row[..2])
        or is_respelled(row, earlier, 0)
    })
    + faults_in(files, :reports, (row, earlier) => {
      row[..5].has("") or cents(row[4]) is none or earlier.any(other => other[0] == row[0])
    })
    + faults_in(files, :duplicates, (row, _) => row.has("") or cents(row[2]) is none)
    + faults_in(files, :excluded, (row, _) => {
      row[..2].has("") or (row.get(2) is some(amount) and amount != "" and cents(amount) is none)
    })
}

fn bad_corrections(files: Cells) -> List<Fault> {
  reports = files[2]
  faults_in(files, :reports, (row, earlier) => {
    if row[5].is_empty() { return false }
    var original = row[5]
    for _ in reports {
      if original == row[0] { return true }
      original = (reports.first_where(other => other[0] == original) else break)[5]
    }

    named = reports.first_where(other => other[0] == row[5]) else return true
    (named[1] != row[1] and named[2] != row[2]) or earlier.any(other => other[5] == row[5])
  })
}

fn standing_report(files: Cells, id: Str) -> Row? {
  if files[2].any(row => row[5] == id) { return none }
  files[2].first_where(row => row[0] == id)
}

fn effective_cents(files: Cells, report: Row) -> i128 {
  var left = cents(report[4]) else panic("it's readable")
  for row in files[3] {
    if row[0] == report[0] { left -= cents(row[2]) else panic("it's readable") }
  }

  left
}

// A payment is as large as its largest row. A row's last cell says which payment it's about,
// whether that's its payment or its document.
fn cents_said_to_stay(rows: [Row], keeper: Str) -> i128 {
  var total: i128 = 0
  for _, payment in rows.filter(row => row[1] == keeper).group_by(row => row[row.size - 1]) {
    amounts = payment.map(row => cents(row[2]) else panic("it's readable"))
    total += amounts.max() else panic("a group has a row")
  }

  total
}

fn are_linked(rows: [Row], from: Str, to: Str) -> Bool {
  var reached: List<Text> = [from]
  for _ in rows {
    for row in rows {
      if reached.has(row[0]) or reached.has(row[1]) { reached.extend(row[..2]) }
    }
  }

  reached.has(to)
}

fn contradicts(files: Cells, row: Row, earlier: [Row]) -> Bool {
  if row.get(4) is some(payment) {
    filer = standing_report(files, row[0]).map(report => report[1])
    return earlier.any(other => {
      other[4] == payment
        and standing_report(files, other[0]).map(report => report[1]) == filer
        and (other[0] == row[0] or other[1] != row[1])
    })
  }

  earlier.any(other => other[..2].sorted() == row[..2].sorted())
    or earlier.any(other => other[0] == row[0] and other[3] == row[3])
    or are_linked(earlier.filter(other => other[3] == row[3]), row[0], row[1])
}

fn bad_duplicates(files: Cells) -> List<Fault> {
  faults_in(files, :duplicates, (row, earlier) => {
    report = standing_report(files, row[0]) else return true
    keeper = standing_report(files, row[1]) else return true
    report == keeper
      or report[1] != keeper[1]
      or contradicts(files, row, earlier)
      or effective_cents(files, report) < 0
      or effective_cents(files, keeper) < cents_said_to_stay(earlier + [row], row[1])
  })
}

fn bad_exclusions(files: Cells) -> List<Fault> {
  faults_in(files, :excluded, (row, earlier) => {
    report = standing_report(files, row[0]) else return true
    earlier.any(other => other[0] == row[0])
      or (row.get(2) is some(amount) and amount != "" and cents(amount) != cents(report[4]))
      or (row.get(3) is some(filer) and filer != "" and filer != report[1])
  })
}

fn is_excluded(files: Cells, id: Str) -> Bool { files[4].any(row => row[0] == id) }

fn lost_payments(files: Cells) -> List<Fault> {
  faults_in(files, :duplicates, (row, _) => {
    cents(row[2]) != 0 and not is_excluded(files, row[0]) and is_excluded(files, row[1])
  })
}

fn total_cents(files: Cells, reports: [Row]) -> i128 {
  var total: i128 = 0
  for row in reports {
    if standing_report(files, row[0]) is not none and not is_excluded(files, row[0]) {
      total += effective_cents(files, row)
    }
  }

  total
}

fn gaps(files: Cells) -> List<Fault> {
  faults_in(files, :reports, (row, earlier) => {
    if standing_report(files, row[0]) is none { return false }
    not files[1].any(declared => declared[0] == row[1])
      or not files[0].any(permit => permit[0] == row[3])
      or total_cents(files, earlier + [row]) > Int.max_value()
  })
}

// Each kind of fault is only defined once there's none of the kinds before it.
fn faults(files: Cells) -> List<Fault> {
  var found = unreadable_rows(files)
  if found.is_empty() { found = bad_corrections(files) }
  if found.is_empty() { found = bad_duplicates(files) }
  if found.is_empty() { found = bad_exclusions(files) }
  if found.is_empty() { found = lost_payments(files) }
  if found.is_empty() { found = gaps(files) }
  found
}

fn as_written(files: Cells) -> Files {
  rows = files.map(file => file.map(row => row.join(",")))
  Files {
    permitted: rows[0],
    returns: rows[1],
    reports: rows[2],
    duplicates: rows[3],
    excluded: rows[4],
    headers: InputFile.all.map(file => (file, columns_of(files, file).join(","))),
  }
}

fn is_filled(row: Row) -> Bool { row.any(cell => cell != "") }

fn check_edits(valid: Cells, changes: [Edit]) {
  var files = copy valid
  for change in changes { apply(edit files, change) }

  // Blank rows are skipped, but count in the number of the row that's refused.
  filled = files.map(rows => rows.filter(is_filled))
  outcome = audit(as_written(files).batch()) catch refusal {
    rows = files[Int(refusal.file)]
    at = refusal.row - 2
    expect is_filled(rows[at])
    expect faults(filled).has((refusal.file, rows[..at].count(is_filled) + 2))
    return
  }

  expect faults(filled).is_empty()
  expect outcome.totals.effective.units == total_cents(filled, filled[2])
}

test "a row whose every cell is edited to be blank is skipped" {
  valid = valid_files(each(false, true), each(Exclusions.all))
  for file in InputFile.all {
    for row in 0..valid[Int(file)].size {
      var files = copy valid
      for edit cell in files[Int(file)][row] { cell = "" }
      check_edits(files, [])
    }
  }
}

type Edits = List<Edit> where it.size <= 4

test "a batch is refused just if it breaks a rule, and at a row that does" (changes: Edits) {
  for names_payments in [false, true] {
    for exclusions in Exclusions.all {
      check_edits(valid_files(names_payments, exclusions), changes)
    }
  }
}

test "every edit of one cell is refused or accepted as the model says" {
  valid = valid_files(each(false, true), each(Exclusions.all))
  for file in InputFile.all {
    for row in 0..valid[Int(file)].size {
      for column, name in columns_of(valid, file) {
        for choice in 0..choices(name).size {
          for on_copy in [false, true] {
            check_edits(valid, [
              Edit { file, row: u8(row), column: u8(column), choice: u8(choice), on_copy },
            ])
          }
        }
      }
    }
  }
}
