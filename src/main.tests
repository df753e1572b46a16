// Runs the real main on a simulated machine. These are the tests of the command as a whole. Those
// of one subject are beside its module, as in exclusions.tests, and reach the command by `run_on`.
import server/scenarios { CommandResult, run_command, start_command, write_file }
import ./models/wording
import ./models/year as model { Cents, Event, LineSet }
import ./samples { Files }

const example: [(Str, [u8])] = embed "../example/"
const example_output: Str = embed "../test/example.out"
const arguments = "--permitted permitted.csv --returns returns.csv --reports reports.csv"
const all_arguments = "--duplicates duplicates.csv " + arguments

fn with_example(scene: fn()) { scenarios.run(main, autostart: false, files: example, scene) }

// Runs the command on these files, on a machine of its own.
pub fn run_on(files: Files, options: Str = "") -> CommandResult {
  var ran = CommandResult {}
  scenarios.run(main, autostart: false, () => {
    var command = ""
    for file in InputFile.all {
      write_file("{file}.csv", files.text(file) else continue)
      command.add("--{file} {file}.csv ")
    }

    ran = run_command(command + options)
  })

  ran
}

pub fn refused(message: Str) -> CommandResult {
  CommandResult { exit_code: 2, stderr: "coverage: {message}\n" }
}

test "the example flags one return" with scenarios {
  with_example(() => {
    expect run_command(all_arguments) == CommandResult { exit_code: 1, stdout: example_output }
  })
}

test "with no shortfall, it exits with 0" with scenarios {
  files = Files { returns: ["ann,gifts,5"], reports: ["A1,ann,Acme,fees,0,"] }

  expect run_on(files) == CommandResult {
    stdout: """
      Return ann: covered (effective 0.00, placed 0.00, uncovered 0.00)
        Report  Payer  Category  Effective  Placed on  Amount
        A1      Acme   fees           0.00

        Line   Declared  Absorbed  Unused
        gifts      5.00      0.00    5.00  (not in the table)

      1 return, 0 flagged (effective 0.00, placed 0.00, uncovered 0.00)

      """,
  }
}

test "unrelated shortfalls are shown apart, above the tables" with scenarios {
  files = Files {
    returns: ["ann,business,100", "ann,other,200", "ann,wages,50", "ann,tips,9"],
    reports: ["A,ann,Acme,fees,200,", "B,ann,PayCo,card,130.50,", "C,ann,Mill,salary,80,"],
  }

  expect run_on(files) == CommandResult {
    exit_code: 1,
    stdout: """
      Return ann: SHORTFALL (effective 410.50, placed 350.00, uncovered 60.50)
        Reported   130.50  in B
        Declared   100.00  on every line available: business
        Shortfall   30.50  which no permitted placement removes

        Reported   80.00  in C
        Declared   50.00  on every line available: wages
        Shortfall  30.00  which no permitted placement removes

        Report  Payer  Category  Effective  Placed on    Amount
        A       Acme   fees         200.00  other        200.00
        B       PayCo  card         130.50  business     100.00
                                            (uncovered)   30.50
        C       Mill   salary        80.00  wages         50.00
                                            (uncovered)   30.00

        Line      Declared  Absorbed  Unused
        business    100.00    100.00    0.00
        other       200.00    200.00    0.00
        wages        50.00     50.00    0.00
        tips          9.00      0.00    9.00  (not in the table)

      1 return, 1 flagged (effective 410.50, placed 350.00, uncovered 60.50)

      """,
  }
}

test "--json prints the findings for other programs" with scenarios {
  files = Files {
    returns: ["ann,wages,5"],
    reports: ["A,ann,Mill,salary,9,", "B,ann,Mill,salary,7.5,A"],
  }

  totals = `"totals":{"effective":7.50,"placed":5.00,"uncovered":2.50}`
  stdout = `{`
    + totals
    + `,"returns":[{"id":"ann",`
    + totals
    + `,"replaced":[{"id":"A","amount":9.00,"corrected_by":"B"}],"removed":[],"excluded":[],`
    + `"reports":[{"id":"B","payer":"Mill","category":"salary","effective":7.50,`
    + `"placed":[{"line":"wages","amount":5.00}],"uncovered":2.50}],`
    + `"lines":[{"line":"wages","declared":5.00,"absorbed":5.00,"unused":0.00,"is_in_table":true}],`
    + `"shortfalls":[{"reports":["B"],"lines":["wages"],"effective":7.50,"declared":5.00,`
    + `"excess":2.50}]}]}`
    + "\n"
  expect run_on(files, "--json") == CommandResult { exit_code: 1, stdout }
}

test "the JSON matches the model, and the text and the exit code say the same" (
  permits: [LineSet; 3],
  declared: [[Cents; 4]; 2],
  events: List<Event>,
) with scenarios {
  year = model.year_of(events)
  files = model.files_of(permits, declared, year)
  as_json = run_on(files, "--json")
  outcome = json.decode<Audit>(as_json.stdout) catch e { panic("it prints JSON: {e}") }
  model.check_audit(outcome, permits, declared, year)

  as_text = run_on(files)
  expect wording.single_spaced(as_text.stdout) == wording.lines_of(outcome)
  expect as_text.exit_code == as_json.exit_code
  expect as_text.exit_code == if outcome.totals.uncovered > 0 { 1 } else { 0 }
}

test "bad input names its file and row, and prints no findings" with scenarios {
  var files = Files {
    returns: ["ann,business,1"],
    reports: ["A2,ann,PayCo,card,1,"],
    duplicates: ["A2,A2,1,letter"],
  }

  expect run_on(files) == refused("duplicates.csv:2: A2 can't repeat itself")
  files.duplicates = none
  files.reports = ["A1,ann,Acme,fees,1,", "C1,cy,Acme,fees,1,"]
  expect run_on(files) == refused("reports.csv:3: there's no return cy")
  files.returns = ["ann,,5"]
  expect run_on(files) == refused("returns.csv:2: the line is blank")
  files.headers = [(:permitted, "category")]
  expect run_on(files) == refused("permitted.csv:1: the header has no column called line")
}

test "a missing file is named, before the files after it are read" with scenarios {
  with_example(() => {
    write_file("returns.csv", "")
    expect run_command(arguments.replace("permitted.csv", "x"))
      == refused(`"x": no such file or folder`)
  })
}

test "a second file of reports doesn't silently replace the first" with scenarios {
  with_example(() => {
    expect run_command("{arguments} --reports reports.csv").exit_code == 2
  })
}

// Changes one byte of one file, or cuts the file off there.
test "damaged input is either audited or refused" (file: u8, position: u16, new_byte: u8?)
    with scenarios {
  (name, contents) = example[Int(file) % example.size]
  var damaged = copy contents
  at = Int(position) % damaged.size
  if new_byte is some(byte) { damaged[at] = byte } else { damaged.truncate(at) }

  with_example(() => {
    write_file(name, damaged)
    command = all_arguments + each("", " --excluded excluded.csv")
    ran = run_command(command)
    expect ran.exit_code <= 2
    expect (ran.exit_code == 2) == ran.stdout.is_empty()
      and (ran.exit_code < 2) == ran.stderr.is_empty()

    // The worklist refuses the same batches, in the same words.
    listed = run_command("{command} --worklist")
    expect listed.exit_code == ran.exit_code and listed.stderr == ran.stderr
    expect listed.stdout.is_empty() == ran.stdout.is_empty()
  })
}

test "a reader that goes away ends the tool with 141" with scenarios {
  with_example(() => {
    process = start_command(arguments)
    process.close_output()
    expect process.wait_for_exit(1m) == 141
  })
}
