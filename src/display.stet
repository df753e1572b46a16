// Writes an audit or a worklist for a person to read.
import printf
import unicode { Align }
import ./findings {
  Audit, ExcludedReport, FilledLine, Finding, PlacedReport, Removal, ReplacedReport, Totals,
}
import ./money { Amount, show }
import ./unexplained { Assessment, DeclaredLine, EffectiveReport, UnexplainedGroup }
import ./worklist { Tally }

// Each return's text ends with a blank line.
pub fn finding_text(finding: Finding) -> Text {
  verdict = if finding.is_flagged() { "SHORTFALL" } else { "covered" }
  heading = sentence("Return {finding.id}: {verdict} ({totals_text(finding.totals)})")

  var sections = finding.shortfalls.map(group => {
    group_text(group.reports, group.lines, group.effective, group.declared, group.excess)
  })

  if not finding.replaced.is_empty() { sections.push(replaced_table(finding.replaced)) }
  if not finding.removed.is_empty() { sections.push(removed_table(finding.removed)) }
  if not finding.excluded.is_empty() { sections.push(excluded_table(finding.excluded)) }
  if not finding.reports.is_empty() { sections.push(reports_table(finding.reports)) }
  sections.push(lines_table(finding.lines))

  return_text(heading, sections)
}

pub fn summary_text(audit: Audit) -> Text {
  returns = audit.returns.size.with_noun("return", "returns")
  sentence("{returns}, {audit.flagged_count().with_commas()} flagged ({totals_text(audit.totals)})")
}

fn totals_text(totals: Totals) -> Text {
  "effective {show(totals.effective)}, placed {show(totals.placed)}, uncovered {show(totals.uncovered)}"
}

// A group of the findings has no allowance, and one of the worklist has.
fn group_text(
  reports: [Text],
  lines: [Text],
  effective: Amount,
  declared: Amount,
  excess: Amount,
  allowance: Amount? = none,
) -> Text {
  var rows: List<List<Text>> = [
    ["Reported", show(effective), "in {reports.join(", ")}"],
    ["Declared", show(declared), "on every line available: {lines.join(", ")}"],
  ]

  if allowance is some(amount) { rows.push(["Allowance", show(amount), "for rounding"]) }
  label = if allowance is none { "Shortfall" } else { "Unexplained" }
  rows.push([label, show(excess), "which no permitted placement removes"])
  unicode.format_table(rows, [:left, :right])
}

fn replaced_table(reports: [ReplacedReport]) -> Text {
  var rows: List<List<Text>> = [["Replaced", "Amount", "Corrected by"]]
  for report in reports {
    rows.push([report.id, show(report.amount), report.corrected_by])
  }

  unicode.format_table(rows, [:left, :right])
}

fn removed_table(removals: [Removal]) -> Text {
  var rows: List<List<Text>> = [["Removed from", "Amount", "Also in", "Document"]]
  for removal in removals {
    rows.push([removal.report, show(removal.amount), removal.also_in, removal.document])
  }

  unicode.format_table(rows, [:left, :right])
}

fn excluded_table(reports: [ExcludedReport]) -> Text {
  var rows: List<List<Text>> = [["Excluded", "Amount", "Reason"]]
  for report in reports { rows.push([report.id, show(report.amount), report.reason]) }
  unicode.format_table(rows, [:left, :right])
}

// A report takes a row for each line that it's placed on, and one for what's uncovered.
fn reports_table(reports: [PlacedReport]) -> Text {
  var rows: List<List<Text>> = [["Report", "Payer", "Category", "Effective", "Placed on", "Amount"]]
  for report in reports {
    var portions: List<List<Text>> =
      report.placed.map(portion => [portion.line, show(portion.amount)])
    if report.uncovered > 0 { portions.push(["(uncovered)", show(report.uncovered)]) }

    var row: List<Text> = [report.id, report.payer, report.category, show(report.effective)]
    if portions.is_empty() { rows.push(row) }
    for portion in portions {
      rows.push(row + portion)
      row = ["", "", "", ""]
    }
  }

  unicode.format_table(rows, [:left, :left, :left, :right, :left, :right])
}

fn lines_table(lines: [FilledLine]) -> Text {
  var rows: List<List<Text>> = [["Line", "Declared", "Absorbed", "Unused"]]
  for line in lines {
    var row: List<Text> = [line.line, show(line.declared), show(line.absorbed), show(line.unused)]
    if not line.is_in_table { row.push("(not in the table)") }
    rows.push(row)
  }

  unicode.format_table(rows, [:left, :right, :right, :right])
}

// A return on the worklist. Its text ends with a blank line.
pub fn listed_text(listed: Assessment) -> Text {
  amounts = "unexplained {show(listed.unexplained)} (uncovered {show(listed.uncovered)})"

  var sections = listed.groups.map(group => {
    UnexplainedGroup { reports, lines, effective, declared, allowance, unexplained } = group
    group_text(reports, lines, effective, declared, unexplained, allowance)
  })

  sections.push(effective_table(listed.reports))
  if not listed.not_in_table.is_empty() { sections.push(unknown_lines_table(listed.not_in_table)) }

  return_text(sentence("Return {listed.id}: {amounts}"), sections)
}

pub fn outcomes_table(outcomes: [Tally]) -> Text {
  var rows: List<List<Text>> = [["Outcome", "Returns", "Uncovered", "Unexplained"]]
  for row in outcomes {
    rows.push([row.outcome, row.returns.with_commas(), show(row.uncovered), show(row.unexplained)])
  }

  unicode.format_table(rows, [:left, :right, :right, :right])
}

fn effective_table(reports: [EffectiveReport]) -> Text {
  var rows: List<List<Text>> = [["Report", "Payer", "Category", "Effective"]]
  for report in reports {
    rows.push([report.id, report.payer, report.category, show(report.effective)])
  }

  unicode.format_table(rows, [:left, :left, :left, :right])
}

fn unknown_lines_table(lines: [DeclaredLine]) -> Text {
  var rows: List<List<Text>> = [["Not in the table", "Declared"]]
  for line in lines { rows.push([line.line, show(line.declared)]) }
  unicode.format_table(rows, [:left, :right])
}

fn return_text(heading: Str, sections: [Text]) -> Text {
  heading + sections.map(section => indented(section) + "\n").join("")
}

// Names come from the files, so one must not be able to forge a heading or control the terminal.
// `format_table` does the same for its cells.
fn sentence(text: Str) -> Text { printf.replace_control_chars(text) + "\n" }

fn indented(text: Str) -> Text { text.lines().map(line => "  {line}\n").join("") }
