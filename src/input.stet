// Reads the office's CSV files. Columns are found by name, and others are ignored.
import csv
import unicode
import ./money { Amount }
import ./permitted { Table }
import ./records { Duplicate, Exclusion, Report, Reports, Returns, is_keyed_by_id }
import ./refusal { InputFile, Refusal }

pub fn read_table(text: Str) -> Table {
  var office = Table(), sheet = Sheet(:permitted, text, ["category", "line"])
  var categories: Spellings = Map(), lines: Spellings = Map()
  while sheet.next() {
    sheet.check_spelling("category", edit categories)
    sheet.check_spelling("line", edit lines)
    office.permit(sheet.name("category"), sheet.name("line"))
  }

  office
}

pub fn read_returns(text: Str) -> Returns {
  var returns: Returns = Map(), sheet = Sheet(:returns, text, ["return", "line", "amount"])
  var ids: Spellings = Map()
  while sheet.next() {
    id = sheet.name("return")
    line = sheet.name("line")
    edit declared = returns.get_or_insert(id, Map())
    if declared.is_empty() { sheet.check_spelling("return", edit ids) }
    if declared.has(line) {
      fail sheet.refusal("return {id} already has the line {line}")
    }

    declared[line] = sheet.amount()
  }

  returns
}

// The column `corrects` is required, since a misspelled one would make corrections count twice.
pub fn read_reports(text: Str) -> Reports {
  claim if succeeds { is_keyed_by_id(result) }

  var reports: Reports = Map()
  var sheet = Sheet(:reports, text, ["report", "return", "payer", "category", "amount", "corrects"])
  while sheet.next() {
    id = sheet.name("report")
    if reports.has(id) { fail sheet.refusal("there's already a report {id}") }
    original = sheet.cell("corrects")
    reports[id] = Report {
      row: sheet.reader.line,
      id,
      return_id: sheet.name("return"),
      payer: sheet.name("payer"),
      category: sheet.name("category"),
      amount: sheet.amount(),
      corrects: if original.is_empty() { none } else { original },
    }
  }

  reports
}

pub fn read_duplicates(text: Str) -> List<Duplicate> {
  var duplicates = List<Duplicate>()
  var sheet = Sheet(:duplicates, text, ["report", "also_in", "amount", "document"])
  names_payments = sheet.has_column("payment")
  while sheet.next() {
    duplicates.push(Duplicate {
      row: sheet.reader.line,
      report: sheet.name("report"),
      also_in: sheet.name("also_in"),
      amount: sheet.amount(),
      document: sheet.name("document"),
      payment: if names_payments { sheet.name("payment") } else { none },
    })
  }

  duplicates
}

pub fn read_exclusions(text: Str) -> List<Exclusion> {
  var exclusions = List<Exclusion>(), sheet = Sheet(:excluded, text, ["report", "reason"])
  has_amounts = sheet.has_column("amount")
  has_returns = sheet.has_column("return")
  while sheet.next() {
    exclusions.push(Exclusion {
      row: sheet.reader.line,
      report: sheet.name("report"),
      reason: sheet.name("reason"),
      amount: if has_amounts and sheet.is_filled("amount") { sheet.amount() } else { none },
      return_id: if has_returns and sheet.is_filled("return") {
        sheet.name("return")
      } else {
        none
      },
    })
  }

  exclusions
}

// One file, at its current row. It keeps its own header, since `csv.named_reader` refuses a
// repeated name even among the columns that are ignored.
type Sheet { file: InputFile, text: Str, reader: csv.Reader, header: List<Text> }

fn Sheet.new(file: InputFile, text: Str, columns: [Str]) -> Sheet {
  var reader = csv.reader(text, ',')
  _ = read_row(file, text, edit reader)
  header = reader.row.map(name => unicode.trim(name).lower_ascii())
  sheet = Sheet { file, text, reader, header }
  for column in columns {
    if not sheet.has_column(column) {
      fail sheet.refusal("the header has no column called {column}")
    }
  }

  sheet
}

// Refuses a column that's there twice, since either could be meant.
fn Sheet.has_column(self, column: Str) -> Bool {
  count = @header.count(name => name == column)
  if count > 1 {
    fail @refusal("the header has more than one column called {column}")
  }

  count == 1
}

// Skips blank rows, which a spreadsheet leaves. `read_row` has refused any with a line break.
fn Sheet.next(edit self) -> Bool {
  while read_row(@file, @text, edit @reader) {
    if @reader.row.all(cell => unicode.trim(cell).is_empty()) { continue }
    if @reader.row.size != @header.size {
      fail @refusal("a row has a different number of cells than the header")
    }

    return true
  }

  false
}

fn Sheet.cell(self, column: Str) -> Str {
  at = @header.find(column) else panic("a column is looked for before it's read")
  unicode.trim(@reader.row[at])
}

fn Sheet.is_filled(self, column: Str) -> Bool { not @cell(column).is_empty() }

fn Sheet.name(self, column: Str) -> Str {
  name = @cell(column)
  if name.is_empty() { fail @refusal("the {column} is blank") }
  name
}

// How each name in a column was first written, by its lower case.
type Spellings = Map<Text, Text>

// Names match exactly, so a stray capital would make two of one.
fn Sheet.check_spelling(self, column: Str, edit spellings: Spellings) {
  name = @name(column)
  first = spellings.get_or_insert(name.lower_ascii(), name)
  if first != name {
    fail @refusal("the {column} {name} differs only in case from the earlier {first}")
  }
}

fn Sheet.amount(self) -> Amount {
  text = @name("amount")
  money.parse(text) else fail @refusal("{text} isn't an amount, such as 0, 1200 or 1200.50")
}

fn Sheet.refusal(self, message: Str) -> Refusal {
  Refusal { file: @file, row: @reader.line, message }
}

const line_break_message = "a cell can't hold a line break, so look for a stray quote"

// These end a line elsewhere, as U+0085 does on a mainframe. They don't end a row, so rows that end
// in one would be read as one row.
fn is_unseen_break(character: Char) -> Bool {
  character is '\u{b}' | '\u{c}' | '\u{1c}'..='\u{1e}' | '\u{85}' | '\u{2028}' | '\u{2029}'
}

fn has_line_break(cell: Str) -> Bool {
  // Most cells are plain ASCII, and counting bytes is much quicker than decoding characters.
  if cell.bytes.count(byte => byte < ' ' or byte > '~') == 0 { return false }
  cell.chars.any(character => character is '\n' | '\r' or is_unseen_break(character))
}

// Returns false at the end of the file. CSV allows line breaks between quotes, but then two stray
// ones, such as ditto marks, would make one row of several.
fn read_row(file: InputFile, text: Str, edit reader: csv.Reader) -> Bool {
  has_row = reader.next() catch e {
    fail unreadable(file, text, reader.line, malformed_message(reader.line, e))
  }

  if has_row and reader.row.any(cell => has_line_break(cell)) {
    fail unreadable(file, text, reader.line, line_break_message)
  }

  has_row
}

// A line break that can't be seen is named in place of `message`. It's looked for in the file's
// text, since one beside a quote leaves the row with no cells to look in.
fn unreadable(file: InputFile, text: Str, row: Int, message: Str) -> Refusal {
  written = text.split('\n').get(row - 1) else panic("a row begins within its file")
  unseen = written.chars.first_where(is_unseen_break) else return Refusal { file, row, message }
  name = "U+{Int(unseen).hex(4).upper_ascii()}"
  Refusal { file, row, message: "a cell can't hold a line break, such as the {name} in this row" }
}

// `row` is where the row begins. After a stray quote, the error may only be found far below it.
fn malformed_message(row: Int, error: csv.ParseError) -> Text {
  if error.line > row {
    line_break_message
  } else if error.kind is :unclosed_quote | :bare_cr {
    "{error.kind.message()}, and {line_break_message}"
  } else {
    "{error.kind.message()}"
  }
}
