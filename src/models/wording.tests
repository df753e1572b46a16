// What the text output should say of an audit or a worklist, word for word. It shares no
// code with display.stet. The padding is left to test/example.out.
import ../findings { Audit, Finding, Totals }
import ../money { Amount }
import ../unexplained { Assessment }
import ../worklist { Worklist }

// The lines that aren't blank, with one space between their words.
pub fn single_spaced(text: Str) -> List<Text> {
  text.lines().filter(line => not line.is_blank()).map(line => line.words().list().join(" "))
}

pub fn lines_of(outcome: Audit) -> List<Text> {
  count = outcome.returns.size
  noun = if count == 1 { "return" } else { "returns" }
  flagged = outcome.returns.count(finding => finding.shortfalls.size > 0)
  var lines = outcome.returns.flat_map(finding => finding_lines(finding))
  lines.push("{count} {noun}, {flagged} flagged {totals(outcome.totals)}")
  lines
}

fn figure(amount: Amount) -> Text {
  "{(amount.units / 100).with_commas()}.{(amount.units % 100).zero_pad(2)}"
}

fn totals(of: Totals) -> Text {
  "(effective {figure(of.effective)}, placed {figure(of.placed)}, uncovered {figure(of.uncovered)})"
}

fn finding_lines(finding: Finding) -> List<Text> {
  verdict = if finding.shortfalls.size > 0 { "SHORTFALL" } else { "covered" }
  var lines: List<Text> = ["Return {finding.id}: {verdict} {totals(finding.totals)}"]
  for group in finding.shortfalls {
    lines.push("Reported {figure(group.effective)} in {group.reports.join(", ")}")
    lines.push(
      "Declared {figure(group.declared)} on every line available: {group.lines.join(", ")}"
    )
    lines.push("Shortfall {figure(group.excess)} which no permitted placement removes")
  }

  for at, report in finding.replaced {
    if at == 0 { lines.push("Replaced Amount Corrected by") }
    lines.push("{report.id} {figure(report.amount)} {report.corrected_by}")
  }

  for at, removal in finding.removed {
    if at == 0 { lines.push("Removed from Amount Also in Document") }
    lines.push("{removal.report} {figure(removal.amount)} {removal.also_in} {removal.document}")
  }

  for at, report in finding.excluded {
    if at == 0 { lines.push("Excluded Amount Reason") }
    lines.push("{report.id} {figure(report.amount)} {report.reason}")
  }

  for at, report in finding.reports {
    if at == 0 {
      lines.push("Report Payer Category Effective Placed on Amount")
    }

    var parts = report.placed.map(portion => "{portion.line} {figure(portion.amount)}")
    if report.uncovered != 0 { parts.push("(uncovered) {figure(report.uncovered)}") }
    start = "{report.id} {report.payer} {report.category} {figure(report.effective)}"
    lines.append(single_spaced("{start} {parts.join("\n")}"))
  }

  lines.push("Line Declared Absorbed Unused")
  for line in finding.lines {
    mark = if line.is_in_table { "" } else { " (not in the table)" }
    figures = "{figure(line.declared)} {figure(line.absorbed)} {figure(line.unused)}"
    lines.push("{line.line} {figures}{mark}")
  }

  lines
}

pub fn worklist_lines(list: Worklist) -> List<Text> {
  var lines = list.returns.flat_map(listed => listed_lines(listed))
  lines.push("Outcome Returns Uncovered Unexplained")
  for row in list.outcomes {
    lines.push("{row.outcome} {row.returns} {figure(row.uncovered)} {figure(row.unexplained)}")
  }

  lines
}

fn listed_lines(listed: Assessment) -> List<Text> {
  amounts = "unexplained {figure(listed.unexplained)} (uncovered {figure(listed.uncovered)})"
  var lines: List<Text> = ["Return {listed.id}: {amounts}"]
  for group in listed.groups {
    lines.push("Reported {figure(group.effective)} in {group.reports.join(", ")}")
    lines.push(
      "Declared {figure(group.declared)} on every line available: {group.lines.join(", ")}"
    )
    lines.push("Allowance {figure(group.allowance)} for rounding")
    lines.push("Unexplained {figure(group.unexplained)} which no permitted placement removes")
  }

  lines.push("Report Payer Category Effective")
  for report in listed.reports {
    lines.push("{report.id} {report.payer} {report.category} {figure(report.effective)}")
  }

  for at, line in listed.not_in_table {
    if at == 0 { lines.push("Not in the table Declared") }
    lines.push("{line.line} {figure(line.declared)}")
  }

  lines
}
