// One CSV file, read a row at a time. Columns are found by name, and others are ignored.
import csv
import unicode
import ./money { Amount }
import ./refusal { InputFile, Refusal }

// It keeps its own header, since `csv.named_reader` refuses a repeated name even among the columns
// that are ignored.
pub type Sheet { file: InputFile, text: Str, reader: csv.Reader, header: List<Text> = [] }

pub type Column { name: Str, at: Size }

// Reads the header.
pub fn Sheet.new(file: InputFile, text: Str) -> Sheet {
  var sheet = Sheet { file, text, reader: csv.reader(text, ',') }
  _ = sheet.read_row()
  sheet.header = sheet.reader.row.map(name => unicode.trim(name).lower_ascii())
  sheet
}

pub fn Sheet.column(self, name: Str) -> Column {
  from name

  @optional_column(name) else fail @refusal("the header has no column called {name}")
}

// Refuses a column that's there twice, since either could be meant.
pub fn Sheet.optional_column(self, name: Str) -> Column? {
  from name

  if @header.count(other => other == name) > 1 {
    fail @refusal("the header has more than one column called {name}")
  }

  Column { name, at: try @header.find(name) }
}

// Moves to the next row, or returns false at the end. It skips blank rows, which a spreadsheet
// leaves. `read_row` has refused any with a line break.
pub fn Sheet.next(edit self) -> Bool {
  while @read_row() {
    if @reader.row.all(cell => unicode.trim(cell).is_empty()) { continue }
    if @reader.row.size != @header.size {
      fail @refusal("a row has a different number of cells than the header")
    }

    return true
  }

  false
}

// The number of the line in the file on which the current row begins.
pub fn Sheet.row(self) -> Int { @reader.line }

pub fn Sheet.refusal(self, message: Str) -> Refusal {
  Refusal { file: @file, row: @row(), message }
}

// Returns none if the cell is blank, or there's no such column.
pub fn Sheet.optional_name(self, column: Column?) -> Str? {
  cell = unicode.trim(@reader.row[(try column).at])
  if cell.is_empty() { none } else { cell }
}

pub fn Sheet.name(self, column: Column) -> Str {
  @optional_name(column) else fail @refusal("the {column.name} is blank")
}

pub fn Sheet.optional_amount(self, column: Column?) -> Amount? {
  if @optional_name(column) is none { none } else { @amount(try column) }
}

pub fn Sheet.amount(self, column: Column) -> Amount {
  text = @name(column)
  money.parse(text) else fail @refusal("{text} isn't an amount, such as 0, 1200 or 1200.50")
}

// How each name in a column was first written, by its lower case.
pub type Spellings = Map<Text, Text>

// Names match exactly, so a stray capital would make two of one.
pub fn Sheet.check_spelling(self, column: Column, edit spellings: Spellings) {
  name = @name(column)
  first = spellings.get_or_insert(name.lower_ascii(), name)
  if first != name {
    fail @refusal("the {column.name} {name} differs only in case from the earlier {first}")
  }
}

// Returns false at the end of the file. CSV allows line breaks between quotes, but then two stray
// ones, such as ditto marks, would make one row of several.
fn Sheet.read_row(edit self) -> Bool {
  has_row = @reader.next() catch e { fail @refusal(@why_unreadable(e)) }
  if has_row and @reader.row.any(cell => has_line_break(cell)) {
    fail @refusal(@why_unreadable(none))
  }

  has_row
}

// `error` is why the row isn't valid CSV, or none if it is but a cell holds a line break.
fn Sheet.why_unreadable(self, error: csv.ParseError?) -> Text {
  // This looks in the file's text, since a break beside a quote leaves the row with no cells.
  written = @text.split('\n').get(@row() - 1) else panic("a row begins within its file")
  if written.chars.first_where(is_unseen_break) is some(unseen) {
    name = "U+{Int(unseen).hex(4).upper_ascii()}"
    return "a cell can't hold a line break, such as the {name} in this row"
  }

  stray_quote = "a cell can't hold a line break, so look for a stray quote"
  found = error else return stray_quote
  if found.line > @row() { return stray_quote }  // After one, the error may be far below the row.
  if found.kind is :unclosed_quote | :bare_cr { return "{found.kind.message()}, and {stray_quote}" }
  "{found.kind.message()}"
}

fn has_line_break(cell: Str) -> Bool {
  // Most cells are plain ASCII, and counting bytes is much quicker than decoding characters.
  if cell.bytes.count(byte => byte < ' ' or byte > '~') == 0 { return false }
  cell.chars.any(character => character is '\n' | '\r' or is_unseen_break(character))
}

// These end a line elsewhere, as U+0085 does on a mainframe. They don't end a row, so rows that end
// in one would be read as one row.
fn is_unseen_break(character: Char) -> Bool {
  character is '\u{b}' | '\u{c}' | '\u{1c}'..='\u{1e}' | '\u{85}' | '\u{2028}' | '\u{2029}'
}
