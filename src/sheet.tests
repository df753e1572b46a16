// What holds in every file. These tests reach a Sheet through the readers in input.stet.
import server/scenarios { CommandResult }
import ./input { read_duplicates, read_exclusions, read_reports, read_returns, read_table }
import ./main { refused, run_on }
import ./samples { Files, full_header, header }

// A header and three good rows. The first column is ignored.
fn good_rows(file: InputFile, note: Str) -> List<List<Text>> {
  row = match file {
    :permitted => "fees,line#"
    :returns => "ann,line#,5"
    :reports => "A#,ann,Acme,fees,5,"
    :duplicates => "A#,B,5,letter,invoice"
    :excluded => "A#,namesake"
  }

  columns: Text = if file == :duplicates { full_header(file) } else { header(file) }
  [0, 1, 2, 3].map(at => {
    cells = if at == 0 { columns[..] } else { row }
    var with_note: List<Text> = [note]
    for cell in cells.split(',') { with_note.push(cell.replace("#", "{at}")) }
    with_note
  })
}

fn refusal_of(file: InputFile, text: Str) -> Refusal? {
  {
    match file {
      :permitted => _ = read_table(text)
      :returns => _ = read_returns(text)
      :reports => _ = read_reports(text)
      :duplicates => _ = read_duplicates(text)
      :excluded => _ = read_exclusions(text)
    }
  } catch refusal {
    return refusal
  }

  none
}

// Columns.

test "a spreadsheet's export is read, whatever the order of its columns" {
  returns = read_returns("\u{feff}Amount, Line ,note,Return\r\n 12.5,\"tips, cash\",x,ann\r\n\r\n")
  expect returns.keys() == ["ann"] and returns["ann"].get("tips, cash") == 12.50
}

test "extra columns are ignored, even if they have the same name" {
  returns = read_returns("return,note,line,Note,amount\nann,x,wages,y,5\n")
  expect returns["ann"].get("wages") == 5.00
}

test "no extra columns change what's read, wherever they are" (extras: List<(u8, u8)>) {
  names: List<Text> = ["note", "Note", "payer", "amounts", "", " "]
  var columns: List<Text> = ["return", "line", "amount"], row: List<Text> = ["ann", "wages", "5"]
  for (position, name) in extras {
    at = Int(position) % (columns.size + 1)
    columns.insert(at, names[Int(name) % names.size])
    row.insert(at, "7")
  }

  expect read_returns("{columns.join(",")}\n{row.join(",")}\n")
    == read_returns("return,line,amount\nann,wages,5\n")
}

test "a file needs its header, even if it has no rows" {
  expect read_table(each("", "line\n", "fees,line\n")) fails Refusal {
    file: :permitted,
    row: 1,
    message: "the header has no column called category",
  }
}

test "a column that's read can't be given twice" {
  expect read_returns("return,line,amount,{each("amount", " Amount")}\n") fails Refusal {
    file: :returns,
    row: 1,
    message: "the header has more than one column called amount",
  }
}

// Rule 7. A line break never makes one row of several.

// What's put around a cell to get a line break into it.
table Damage  | before: Str | after: Str {
  stray_quote | "\""        | ""
  quoted_lf   | "\""        | "\n\""
  quoted_cr   | "\"\r"      | "\""
  quoted_crlf | "\""        | "\r\nx\""
  unquoted_cr | ""          | "\r "
}

test "a file is refused at the first row with a line break in any cell" (
  file: InputFile,
  damage: [(u8, Damage)?; 4],
) {
  unquoted = good_rows(file, "note")
  var rows = good_rows(file, each("note", `"a, ""b"""`))
  for at, change in damage {
    (position, kind) = change else continue
    column = Int(position) % rows[at].size
    rows[at][column] = "{kind.before}{unquoted[at][column]}{kind.after}"
  }

  ending = each("\n", "\r\n", "\n\n")
  refusal = refusal_of(file, rows.map(row => row.join(",") + ending).join(""))
  first = damage.find_where(change => change is not none)
  expect refusal?.row == first.map(at => 1 + at * ending.count("\n"))
  if refusal is some(found) {
    expect found.file == file and found.message.ends_with("look for a stray quote")
  }
}

test "ditto marks can't swallow a row, even in a column that's ignored" with scenarios {
  message = "a cell can't hold a line break, so look for a stray quote"
  in_payers = Files {
    returns: ["ann,business,400", ""],
    reports: ["A,ann,Acme,fees,100,", `B,ann,",fees,5000,`, `C,ann,",fees,300,`, ""],
  }

  expect run_on(in_payers) == refused("reports.csv:3: {message}")

  in_notes = Files {
    returns: ["ann,rents,50,checked", `ann,business,100,"`, `ann,other,400,"`, ""],
    reports: ["A,ann,Acme,fees,500,", ""],
    headers: [(:returns, "return,line,amount,note")],
  }

  expect run_on(in_notes) == refused("returns.csv:3: {message}")
}

// The other characters that end a line somewhere, and their names.
const unseen_breaks: [(Str, Str)] = [
  ("\u{b}", "U+000B"),
  ("\u{c}", "U+000C"),
  ("\u{1c}", "U+001C"),
  ("\u{1d}", "U+001D"),
  ("\u{1e}", "U+001E"),
  ("\u{85}", "U+0085"),
  ("\u{2028}", "U+2028"),
  ("\u{2029}", "U+2029"),
]

fn break_refusal(file: InputFile, row: Int, name: Str) -> Refusal {
  Refusal { file, row, message: "a cell can't hold a line break, such as the {name} in this row" }
}

// If `is_quoted`, every cell is between quotes.
fn row_text(cells: [Text], is_quoted: Bool) -> Text {
  cells.map(cell => if is_quoted { "\"{cell}\"" } else { cell }).join(",")
}

test "a line break that can't be seen is refused by name, anywhere in any cell" (
  file: InputFile,
  place: [u8; 3],
  is_quoted: Bool,
) {
  (character, name) = unseen_breaks[each(0..unseen_breaks.size)]
  var rows = good_rows(file, "note")
  at = Int(place[0]) % rows.size
  edit cell = rows[at][Int(place[1]) % rows[at].size]
  cell.insert(Int(place[2]) % (cell.size + 1), character)

  text = rows.map(row => row_text(row, is_quoted) + "\n").join("")
  expect refusal_of(file, text) == break_refusal(file, at + 1, name)
}

test "a file is refused at the first row that ends in a line break that can't be seen" (
  file: InputFile,
  ends_oddly: [Bool; 4],
  is_quoted: Bool,
) {
  (character, name) = unseen_breaks[each(0..unseen_breaks.size)]
  var text = ""
  for at, row in good_rows(file, "note") {
    text.add(row_text(row.reversed(), is_quoted))  // This puts the ignored column last.
    text.add(if ends_oddly[at] { character } else { "\r\n" })
  }

  expect refusal_of(file, text)
    == ends_oddly.find(true).map(at => break_refusal(file, at + 1, name))
}

test "a mainframe's line endings can't make every row vanish" with scenarios {
  one_line = "{header(:reports)},note\u{85}A1,ann,Acme,fees,9000,,x\u{85}"
  files = Files { returns: ["ann,business,0"], headers: [(:reports, one_line)] }
  message = "a cell can't hold a line break, such as the U+0085 in this row"
  expect run_on(files) == refused("reports.csv:1: {message}")
}

test "no other character is taken for a line break" {
  for code in 0..0x2100 {
    character = "{Char.of(u32(code)) else panic("it's below the surrogates")}"
    if "\r\n\"".contains(character) or unseen_breaks.any(one => one.0 == character) { continue }
    expect refusal_of(:permitted, "category,line\nfees,\"a{character}b\"") is none
  }
}

// Names that differ only in case.

// Spellings with the same number differ only in the case of the letters A to Z.
table Spelling | text: Str   | number: Int {
  lower        | "az"        | 1
  capital      | "Az"        | 1
  upper        | "AZ"        | 1
  longer       | "azz"       | 2
  accent       | "\u{e9}z"   | 3
  accent_z     | "\u{e9}Z"   | 3
  accent_upper | "\u{c9}z"   | 4
  combining    | "e\u{301}z" | 5
  bracket      | "[@"        | 6
  brace        | "\{`"       | 7
}

// The row on which a name is first spelled in a second way.
fn first_respelled(names: [Spelling]) -> Int? {
  for at, name in names {
    if names[..at].any(earlier => earlier != name and earlier.number == name.number) {
      return at + 2
    }
  }

  none
}

type SpelledRows = List<(Spelling, Spelling)> where it.size <= 6

test "a return, a category or a table's line is refused at its second spelling, and only then" (
  rows: SpelledRows,
) {
  var permitted = "category,line\n", returns = "return,line,amount\n"
  for at, (name, line) in rows {
    permitted.add("{name.text},{line.text}\n")
    returns.add("{name.text},line{at},5\n")
  }

  by_name = first_respelled(rows.map(row => row.0))
  by_line = first_respelled(rows.map(row => row.1))
  expect refusal_of(:returns, returns)?.row == by_name
  expect refusal_of(:permitted, permitted)?.row == [by_name, by_line].filter_map(row => row).min()
}

test "a capital letter can't split a return in two" with scenarios {
  files = Files {
    returns: ["ann,business,5000", "Ann,other,4000"],
    reports: ["A1,ann,Acme,fees,9000,"],
  }

  message = "the return Ann differs only in case from the earlier ann"
  expect run_on(files) == refused("returns.csv:3: {message}")
}

test "a capital letter can't split a category or a line of the table in two" with scenarios {
  (row, message) = each(
    ("Fees,other", "the category Fees differs only in case from the earlier fees"),
    ("card,Business", "the line Business differs only in case from the earlier business"),
  )
  files = Files {
    permitted: ["fees,business", row],
    returns: ["ann,business,5000", "ann,other,4000"],
    reports: ["A1,ann,Acme,fees,9000,"],
  }

  expect run_on(files) == refused("permitted.csv:3: {message}")
}

test "declared lines and reports that differ only in case are different" {
  expect read_returns("return,line,amount\nann,other,1\nann,Other,2")["ann"].size == 2
  expect read_reports("{header(:reports)}\na,ann,Acme,fees,5,\nA,Ann,ACME,Fees,5,").size == 2
}

// Rule 7 again. Only blank rows are skipped.

table Blank | cell: Str {
  empty     | ""
  spaces    | " \t"
  quoted    | `""`
  no_break  | "\"\u{a0} \""
}

type BlankRow = List<Blank> where it.size <= 9

fn blank_cells(row: [Blank]) -> List<Text> { row.map(blank => Text(blank.cell)) }

// All that's read from the file, with its row numbers.
fn contents_of(file: InputFile, rows: [List<Text>]) -> Text {
  text = rows.map(row => row.join(",")).join("\n")
  match file {
    :permitted => "{read_table(text).lines_for("fees")}"
    :returns => "{read_returns(text)}"
    :reports => "{read_reports(text).map((id, report) => (id, report.row))}"
    :duplicates => "{read_duplicates(text).rows.map(row => (row.report, row.row))}"
    :excluded => "{read_exclusions(text).map(row => (row.report, row.row))}"
  }
}

test "blank rows of any width are read as empty lines are, anywhere below the header" (
  file: InputFile,
  blanks: List<(u8, BlankRow)>,
) {
  var with_blanks = good_rows(file, "note"), with_empty_lines = good_rows(file, "note")
  for (position, row) in blanks {
    at = 1 + Int(position) % with_blanks.size
    with_blanks.insert(at, blank_cells(row))
    with_empty_lines.insert(at, [])
  }

  expect contents_of(file, with_blanks) == contents_of(file, with_empty_lines)
}

test "a row with one thing in any cell, even an ignored one, isn't skipped" (
  file: InputFile,
  blanks: BlankRow,
  position: u8,
) {
  things: List<Text> = ["x", "0", `""""`, "\u{200b}", "\"\n\"", "\"\r\""]
  for thing in things + unseen_breaks.map(one => Text(one.0)) {
    var row = blank_cells(blanks), rows = good_rows(file, "note")
    row.insert(Int(position) % (row.size + 1), thing)
    rows.insert(2, row)
    expect contents_of(file, rows) fails Refusal { row: 3, .. }
  }
}

test "a blank row isn't skipped in place of the header" {
  expect read_returns(",,\nreturn,line,amount\n") fails Refusal {
    file: :returns,
    row: 1,
    message: "the header has no column called return",
  }
}

test "a spreadsheet's empty rows don't stop the batch" with scenarios {
  files = Files {
    permitted: ["fees,business", "fees,other", "card,business", ","],
    returns: ["ann,other,500", ",,"],
    reports: [
      "A,ann,Acme,fees,500,",
      ` , ,"",,,`,
      "C,ann,PayCo,card,10000,",
      "D,ann,Till,card,40,",
      ",,",
    ],
    excluded: ["ann,C,10000.00,namesake", ",,,", ",D,,never paid"],
    headers: [(:excluded, "Return,report,Amount,reason")],
  }

  expect run_on(files) == CommandResult {
    stdout: """
      Return ann: covered (effective 500.00, placed 500.00, uncovered 0.00)
        Excluded     Amount  Reason
        C         10,000.00  namesake
        D             40.00  never paid

        Report  Payer  Category  Effective  Placed on  Amount
        A       Acme   fees         500.00  other      500.00

        Line   Declared  Absorbed  Unused
        other    500.00    500.00    0.00

      1 return, 0 flagged (effective 500.00, placed 500.00, uncovered 0.00)

      """,
  }
}

test "an empty row still counts in the row numbers" with scenarios {
  files = Files {
    returns: ["ann,business,5000", ",,", "Ann,other,4000"],
    reports: ["A1,ann,Acme,fees,9000,"],
  }

  message = "the return Ann differs only in case from the earlier ann"
  expect run_on(files) == refused("returns.csv:4: {message}")
}
