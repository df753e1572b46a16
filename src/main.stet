// The command: reads the office's files, audits them, and prints the findings or a worklist.
import cli
import io
import json
import system
import unicode
import ./allowance { Rounding }
import ./audit
import ./display
import ./findings { Audit }
import ./input
import ./money { Amount }
import ./records { Batch, Duplicates }
import ./refusal { InputFile, Refusal }
import ./worklist { Worklist }

const exit_covered: u8 = 0
const exit_flagged: u8 = 1
const exit_bad_input: u8 = 2
const exit_output_lost: u8 = 3

// Fits payers' income reports into the lines of tax returns, and flags only the shortfalls that no
// permitted placement explains. Exits with 1 if it flags any, or with --worklist if it lists any.
data Options {
  permitted: cli.File,  // CSV of permitted lines: category, line
  returns: cli.File,  // CSV of declared income: return, line, amount
  reports: cli.File,  // CSV of reports: report, return, payer, category, amount, corrects
  duplicates: cli.File?,  // CSV of double reporting: report, also_in, amount, document, [payment]
  excluded: cli.File?,  // CSV of disproved reports: report, reason, [amount], [return]
  json: Bool,  // print the findings or the worklist as JSON
  worklist: Bool,  // print just the returns worth opening, largest first, and a summary
  rounding: RoundingOption?,  // what rounding may have taken off one line, up to 0.99 (default 0)
  minimum: AmountOption?,  // the least that's worth pursuing on one return (default 0)
}

Options is cli.Cli {
  rounding as "--rounding AMOUNT", minimum as "--minimum AMOUNT"
}

// An amount that's written as in the files. A plain Amount would also accept 1e3 and 12.000.
type AmountOption { amount: Amount }
type RoundingOption = AmountOption where Rounding.of(it.amount) is not none, "can't be above 0.99"

AmountOption is Shown {
  fn text(self) -> Text { @amount.text() }
}

AmountOption is FromText {
  misfit = "must be an amount, such as 0.49 or 50"

  fn read(text: Str) -> AmountOption? {
    AmountOption { amount: try money.parse(unicode.trim(text)) }
  }
}

fn Options.name_of(self, file: InputFile) -> Str {
  match file {
    :permitted => @permitted.text()
    :returns => @returns.text()
    :reports => @reports.text()
    :duplicates => @duplicates?.text() else panic("only a file that was given is refused")
    :excluded => @excluded?.text() else panic("only a file that was given is refused")
  }
}

fn read_batch(options: Options) -> Batch {
  Batch {
    office: input.read_table(io.read_text(options.permitted.path())),
    returns: input.read_returns(io.read_text(options.returns.path())),
    reports: input.read_reports(io.read_text(options.reports.path())),
    duplicates: if options.duplicates is some(file) {
      input.read_duplicates(io.read_text(file.path()))
    } else {
      Duplicates { names_payments: false, rows: [] }
    },
    exclusions: if options.excluded is some(file) {
      input.read_exclusions(io.read_text(file.path()))
    } else {
      []
    },
  }
}

fn print_audit(outcome: Audit, as_json: Bool) {
  if as_json {
    return io.with_stdout(add => add(json.encode(outcome) + "\n"))
  }

  io.with_stdout(add => {
    for finding in outcome.returns { add(display.finding_text(finding)) }
    add(display.summary_text(outcome))
  })
}

fn print_worklist(list: Worklist, as_json: Bool) {
  if as_json { return io.with_stdout(add => add(json.encode(list) + "\n")) }

  io.with_stdout(add => {
    for listed in list.returns { add(display.listed_text(listed)) }
    add(display.outcomes_table(list.outcomes))
  })
}

// Prints the message on standard error, with any control characters escaped, and returns the code.
fn report_error(exit_code: u8, message: Str) -> u8 {
  io.report(exit_code, "coverage: {system.unquoted_line(message)}")
}

fn report_lost_output(error: io.Error) -> u8 {
  report_error(exit_output_lost, "the output is incomplete: {error}")
}

fn exit_code_for(outcome: Audit) -> u8 {
  claim result == if any finding in outcome.returns { finding.shortfalls.size > 0 } { 1 } else { 0 }

  if outcome.flagged_count() > 0 { exit_flagged } else { exit_covered }
}

// This and `run_worklist` only fail if the input is refused.
fn run_audit(options: Options) -> u8 {
  outcome = audit.audit(read_batch(options))
  print_audit(outcome, options.json) catch e { return report_lost_output(e) }
  exit_code_for(outcome)
}

fn run_worklist(options: Options) -> u8 {
  rounding = Rounding(options.rounding?.amount else 0)
  list = worklist.draw_up(read_batch(options), rounding, options.minimum?.amount else 0)
  print_worklist(list, options.json) catch e { return report_lost_output(e) }
  if list.returns.is_empty() { exit_covered } else { exit_flagged }
}

fn main() -> u8 {
  // What's printed is the audit or the worklist of the files that were read, with nothing changed
  // on the way.
  claim before audit.audit(batch) {
    any read_batch(_) returned given { identical(batch, given) }
  }

  claim before print_audit(printed, _) {
    any audit.audit(_) returned found { printed == found }
  }

  claim before worklist.draw_up(batch, _, _) {
    any read_batch(_) returned given { identical(batch, given) }
  }

  claim before print_worklist(printed, _) {
    any worklist.draw_up(_, _, _) returned drawn_up { printed == drawn_up }
  }

  options = cli.read<Options>("coverage", reject_repeats: true) catch e { return cli.report(e) }

  // As a `where` on Options, this would stop `stet needs` from seeing which options name the files.
  if not options.worklist and (options.rounding is not none or options.minimum is not none) {
    return cli.report(cli.invalid("coverage", "--rounding and --minimum only go with --worklist"))
  }

  (if options.worklist { run_worklist(options) } else { run_audit(options) }) catch e {
    report_error(exit_bad_input, match e {
      Refusal(refusal) => "{options.name_of(refusal.file)}:{refusal.row}: {refusal.message}"
      io.Error(error) => "{error}"
    })
  }
}
