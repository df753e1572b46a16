// The command: reads the office's files, audits them, and prints the findings.
import cli
import io
import json
import system
import ./audit
import ./display
import ./findings { Audit }
import ./input
import ./refusal { InputFile, Refusal }

const exit_covered: u8 = 0
const exit_flagged: u8 = 1
const exit_bad_input: u8 = 2
const exit_output_lost: u8 = 3

// Fits payers' income reports into the lines of tax returns, and flags only the shortfalls that no
// permitted placement explains. Exits with 1 if it flags any.
data Options {
  permitted: cli.File,    // CSV of permitted lines: category, line
  returns: cli.File,      // CSV of declared income: return, line, amount
  reports: cli.File,      // CSV of reports: report, return, payer, category, amount, corrects
  duplicates: cli.File?,  // CSV of double reporting: report, also_in, amount, document, [payment]
  json: Bool,             // print the findings as JSON
}

Options is cli.Cli

fn Options.name_of(self, file: InputFile) -> Str {
  match file {
    :permitted => @permitted.text()
    :returns => @returns.text()
    :reports => @reports.text()
    :duplicates => @duplicates?.text() else panic("only a file that was given is refused")
  }
}

fn read_batch(options: Options) -> input.Batch {
  input.Batch {
    office: input.read_table(io.read_text(options.permitted.path())),
    returns: input.read_returns(io.read_text(options.returns.path())),
    reports: input.read_reports(io.read_text(options.reports.path())),
    duplicates: if options.duplicates is some(file) {
      input.read_duplicates(io.read_text(file.path()))
    } else {
      []
    },
  }
}

fn print_audit(outcome: Audit, as_json: Bool) {
  if as_json {
    return io.with_stdout(add => add(json.encode(outcome) + "\n"))
  }

  io.with_stdout(add => {
    for finding in outcome.returns { add(display.finding_text(finding)) }
    add(display.summary_text(outcome))
  })
}

// Prints the message on standard error, with any control characters escaped, and returns the code.
fn report_error(exit_code: u8, message: Str) -> u8 {
  io.report(exit_code, "coverage: {system.unquoted_line(message)}")
}

fn exit_code_for(outcome: Audit) -> u8 {
  claim result == if any finding in outcome.returns { finding.shortfalls.size > 0 } { 1 } else { 0 }

  if outcome.flagged_count() > 0 { exit_flagged } else { exit_covered }
}

fn main() -> u8 {
  // What's printed is the audit of the files that were read, with nothing changed on the way.
  claim before audit.audit(batch) {
    any read_batch(_) returned given { identical(batch, given) }
  }

  claim before print_audit(printed, _) {
    any audit.audit(_) returned found { printed == found }
  }

  options = cli.read<Options>("coverage", reject_repeats: true) catch e { return cli.report(e) }
  outcome = audit.audit(read_batch(options)) catch e {
    return report_error(exit_bad_input, match e {
      Refusal(refusal) => "{options.name_of(refusal.file)}:{refusal.row}: {refusal.message}"
      io.Error(error) => "{error}"
    })
  }

  print_audit(outcome, options.json) catch e {
    return report_error(exit_output_lost, "the output is incomplete: {e}")
  }

  exit_code_for(outcome)
}
