// These tests run the real main on a simulated machine.
import server/scenarios { CommandResult, run_command, start_command, write_file }
import ./model { Cents, Event, LineSet }
import ./samples { Files }
import ./wording

const example: [(Str, [u8])] = embed "../example/"
const example_output: Str = embed "../test/example.out"
const arguments = "--permitted permitted.csv --returns returns.csv --reports reports.csv"
const all_arguments = "--duplicates duplicates.csv " + arguments

fn with_example(scene: fn()) { scenarios.run(main, autostart: false, files: example, scene) }

// Runs the command on these files, on a machine of its own.
pub fn run_on(files: Files, options: Str = "") -> CommandResult {
  var ran = CommandResult {}
  scenarios.run(main, autostart: false, () => {
    var command = ""
    for file in InputFile.all {
      write_file("{file}.csv", files.text(file) else continue)
      command.add("--{file} {file}.csv ")
    }

    ran = run_command(command + options)
  })

  ran
}

pub fn refused(message: Str) -> CommandResult {
  CommandResult { exit_code: 2, stderr: "coverage: {message}\n" }
}

fn write_reports(rows: Str) {
  write_file("reports.csv", "report,return,payer,category,amount,corrects\n{rows}")
}

fn write_files(files: Files) {
  for file in InputFile.all { write_file("{file}.csv", files.text(file) else continue) }
}

test "the example flags one return" with scenarios {
  with_example(() => {
    expect run_command(all_arguments) == CommandResult { exit_code: 1, stdout: example_output }
  })
}

test "with no shortfall, it exits with 0" with scenarios {
  with_example(() => {
    write_file("returns.csv", "return,line,amount\nann,gifts,5")
    write_reports("A1,ann,Acme,fees,0,")
    expect run_command(arguments) == CommandResult {
      stdout: """
        Return ann: covered (effective 0.00, placed 0.00, uncovered 0.00)
          Report  Payer  Category  Effective  Placed on  Amount
          A1      Acme   fees           0.00

          Line   Declared  Absorbed  Unused
          gifts      5.00      0.00    5.00  (not in the table)

        1 return, 0 flagged (effective 0.00, placed 0.00, uncovered 0.00)

        """,
    }
  })
}

test "--json prints the findings for other programs" with scenarios {
  with_example(() => {
    write_file("returns.csv", "return,line,amount\nann,wages,5")
    write_reports("A,ann,Mill,salary,9,\nB,ann,Mill,salary,7.5,A")
    totals = `"totals":{"effective":7.50,"placed":5.00,"uncovered":2.50}`
    stdout = `{`
      + totals
      + `,"returns":[{"id":"ann",`
      + totals
      + `,"replaced":[{"id":"A","amount":9.00,"corrected_by":"B"}],"removed":[],"excluded":[],`
      + `"reports":[{"id":"B","payer":"Mill","category":"salary","effective":7.50,`
      + `"placed":[{"line":"wages","amount":5.00}],"uncovered":2.50}],`
      + `"lines":[{"line":"wages","declared":5.00,"absorbed":5.00,"unused":0.00,"is_in_table":true}],`
      + `"shortfalls":[{"reports":["B"],"lines":["wages"],"effective":7.50,"declared":5.00,`
      + `"excess":2.50}]}]}`
      + "\n"
    expect run_command("{arguments} --json") == CommandResult { exit_code: 1, stdout }
  })
}

test "the JSON matches the model, and the text and the exit code say the same" (
  permits: [LineSet; 3],
  declared: [[Cents; 4]; 2],
  events: List<Event>,
) with scenarios {
  year = model.year_of(events)
  files = model.files_of(permits, declared, year)
  with_example(() => {
    write_files(files)

    command = "{all_arguments} --excluded excluded.csv"
    as_json = run_command("{command} --json")
    outcome = json.decode<Audit>(as_json.stdout) catch e { panic("it prints JSON: {e}") }
    model.check_audit(outcome, permits, declared, year)

    as_text = run_command(command)
    expect wording.single_spaced(as_text.stdout) == wording.lines_of(outcome)
    expect as_text.exit_code == as_json.exit_code
    expect as_text.exit_code == if outcome.totals.uncovered > 0 { 1 } else { 0 }
  })
}

test "bad input names its file and row, and prints no findings" with scenarios {
  with_example(() => {
    write_file("duplicates.csv", "report,also_in,amount,document\nA2,A2,1,letter")
    expect run_command(all_arguments) == refused("duplicates.csv:2: A2 can't repeat itself")
    write_reports("A1,ann,Acme,fees,1,\nC1,cy,Acme,fees,1,")
    expect run_command(arguments) == refused("reports.csv:3: there's no return cy")
    write_file("returns.csv", "return,line,amount\nann,,5")
    expect run_command(arguments) == refused("returns.csv:2: the line is blank")
    write_file("permitted.csv", "category")
    expect run_command(arguments)
      == refused("permitted.csv:1: the header has no column called line")
    expect run_command(arguments.replace("permitted.csv", "x"))
      == refused(`"x": no such file or folder`)
  })
}

test "ditto marks can't swallow a row, even in a column that's ignored" with scenarios {
  with_example(() => {
    message = "a cell can't hold a line break, so look for a stray quote"
    write_file("returns.csv", "return,line,amount\nann,business,400\n")
    write_reports("A,ann,Acme,fees,100,\nB,ann,\",fees,5000,\nC,ann,\",fees,300,\n")
    expect run_command(arguments) == refused("reports.csv:3: {message}")

    rows = "ann,rents,50,checked\nann,business,100,\"\nann,other,400,\"\n"
    write_file("returns.csv", "return,line,amount,note\n{rows}")
    write_reports("A,ann,Acme,fees,500,\n")
    expect run_command(arguments) == refused("returns.csv:3: {message}")
  })
}

test "a second file of reports doesn't silently replace the first" with scenarios {
  with_example(() => {
    expect run_command("{arguments} --reports reports.csv").exit_code == 2
  })
}

test "a name can't forge a heading or control the terminal" with scenarios {
  with_example(() => {
    // A line break is refused, but ESC E moves a terminal to a new line too.
    (separator, headings) = each(("\n", 0), ("\u{b}", 0), ("\u{1b}E", 1))
    name = "\"x{separator}Return cy: covered\u{1b}[2J\""
    write_file("returns.csv", "return,line,amount\n{name},{name},5")
    write_reports("{name},{name},{name},fees,9,")
    output = run_command(arguments + each("", " --worklist")).stdout
    expect output.lines().count(line => line.starts_with("Return")) == headings
    expect not output.contains("\u{1b}") and not output.contains(separator)
  })
}

// Changes one byte of one file, or cuts the file off there.
test "damaged input is either audited or refused" (file: u8, position: u16, new_byte: u8?)
    with scenarios {
  (name, contents) = example[Int(file) % example.size]
  var damaged = copy contents
  at = Int(position) % damaged.size
  if new_byte is some(byte) { damaged[at] = byte } else { damaged.truncate(at) }

  with_example(() => {
    write_file(name, damaged)
    ran = run_command(all_arguments)
    expect ran.exit_code <= 2
    expect (ran.exit_code == 2) == ran.stdout.is_empty()
      and (ran.exit_code < 2) == ran.stderr.is_empty()

    // The worklist refuses the same batches, in the same words.
    listed = run_command("{all_arguments} --worklist")
    expect listed.exit_code == ran.exit_code and listed.stderr == ran.stderr
    expect listed.stdout.is_empty() == ran.stdout.is_empty()
  })
}

test "a reader that goes away ends the tool with 141" with scenarios {
  with_example(() => {
    process = start_command(arguments)
    process.close_output()
    expect process.wait_for_exit(1m) == 141
  })
}

const with_excluded = "--excluded excluded.csv " + arguments

fn write_exclusions(rows: [Str]) {
  write_file("excluded.csv", "report,reason\n{rows.join("\n")}")
}

test "a reason can't forge a heading or control the terminal" with scenarios {
  with_example(() => {
    (separator, is_shown) = each(("\u{b}", false), ("\u{1b}E", true))
    write_exclusions(["B3,x{separator}Return cy: covered\u{1b}[2J"])
    output = run_command(with_excluded).stdout
    expect output.contains("Return cy") == is_shown
      and not output.contains("\u{1b}")
      and not output.contains(separator)
  })
}

// Writes these rows, under a table that permits fees on business and other, and card on business.
fn write_fees_and_cards(returns: [Str], reports: [Str]) {
  write_file("permitted.csv", "category,line\nfees,business\nfees,other\ncard,business\n")
  write_file("returns.csv", "return,line,amount\n{returns.join("\n")}\n")
  write_reports("{reports.join("\n")}\n")
}

test "a mainframe's line endings can't make every row vanish" with scenarios {
  with_example(() => {
    write_fees_and_cards(["ann,business,0"], [])
    header = "report,return,payer,category,amount,corrects,note"
    write_file("reports.csv", "{header}\u{85}A1,ann,Acme,fees,9000,,x\u{85}")
    message = "a cell can't hold a line break, such as the U+0085 in this row"
    expect run_command(arguments) == refused("reports.csv:1: {message}")
  })
}

test "a capital letter can't split a return in two" with scenarios {
  with_example(() => {
    write_fees_and_cards(["ann,business,5000", "Ann,other,4000"], ["A1,ann,Acme,fees,9000,"])
    message = "the return Ann differs only in case from the earlier ann"
    expect run_command(arguments) == refused("returns.csv:3: {message}")
  })
}

test "a capital letter can't split a category or a line of the table in two" with scenarios {
  with_example(() => {
    (row, message) = each(
      ("Fees,other", "the category Fees differs only in case from the earlier fees"),
      ("card,Business", "the line Business differs only in case from the earlier business"),
    )
    write_fees_and_cards(["ann,business,5000", "ann,other,4000"], ["A1,ann,Acme,fees,9000,"])
    write_file("permitted.csv", "category,line\nfees,business\n{row}\n")
    expect run_command(arguments) == refused("permitted.csv:3: {message}")
  })
}

test "a spreadsheet's empty rows don't stop the batch" with scenarios {
  with_example(() => {
    write_fees_and_cards(
      ["ann,other,500", ",,"],
      ["A,ann,Acme,fees,500,", ` , ,"",,,`, "C,ann,PayCo,card,10000,", "D,ann,Till,card,40,", ",,"],
    )
    write_file("permitted.csv", "category,line\nfees,business\nfees,other\ncard,business\n,\n")
    rows = "ann,C,10000.00,namesake\n,,,\n,D,,never paid\n"
    write_file("excluded.csv", "Return,report,Amount,reason\n{rows}")
    expect run_command(with_excluded) == CommandResult {
      stdout: """
        Return ann: covered (effective 500.00, placed 500.00, uncovered 0.00)
          Excluded     Amount  Reason
          C         10,000.00  namesake
          D             40.00  never paid

          Report  Payer  Category  Effective  Placed on  Amount
          A       Acme   fees         500.00  other      500.00

          Line   Declared  Absorbed  Unused
          other    500.00    500.00    0.00

        1 return, 0 flagged (effective 500.00, placed 500.00, uncovered 0.00)

        """,
    }
  })
}

test "an empty row still counts in the row numbers" with scenarios {
  with_example(() => {
    write_fees_and_cards(["ann,business,5000", ",,", "Ann,other,4000"], ["A1,ann,Acme,fees,9000,"])
    message = "the return Ann differs only in case from the earlier ann"
    expect run_command(arguments) == refused("returns.csv:4: {message}")
  })
}
