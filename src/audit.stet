// Audits every return in a batch.
import ./by_return { counted_reports }
import ./corrections { is_corrected }
import ./duplicates { effective_amounts, has_what_is_left }
import ./exclusions { excluded_ids, is_excluded }
import ./findings { Audit, FilledLine, Finding, PlacedReport, Portion, Shortfall, Totals }
import ./fit { best_fit }
import ./money { Amount, Money }
import ./permitted { Table }
import ./placement { Filing, Income, Placement, cents_absorbed, cents_placed }
import ./proofs/groups { named_groups_are_true }
import ./records { Batch, Report, Reports, is_keyed_by_id }
import ./rules { have_same_figures }

part proofs/audit

pub fn audit(batch: Batch) -> Audit {
  proved require is_keyed_by_id(batch.reports)
  claim if succeeds { rules.is_right_audit(batch, result) }

  // A return's figures come from the table, what it declares and its own reports that count. Rule
  // 12 follows from this.
  claim if succeeds {
    corrections.standing(batch.reports) returns kept
      and effective_amounts(kept, batch.duplicates) returns left
      and excluded_ids(batch, kept) returns ids
      and every at, finding in result.returns {
        own = counted_reports(kept.values(), left, ids, finding.id)
        declared = batch.returns.value_at(at)
        audit_return(batch.office, finding.id, declared, own) returns _
          and have_same_figures(finding, audit_return(batch.office, finding.id, declared, own))
      }
  }

  // Exactly which batches are refused. The claim on `standing` says which corrections are.
  claim if corrections.standing(batch.reports) returns kept {
    succeeds == rules.can_be_audited(batch, kept)
  } else {
    fails
  }

  standing = corrections.standing(batch.reports)
  amounts = effective_amounts(standing, batch.duplicates)
  excluded = excluded_ids(batch, standing)
  check_returns_and_total(batch, standing, amounts, excluded)

  counted = by_return.counted(batch.returns, standing, amounts, excluded)
  replaced = by_return.replaced(batch.returns, batch.reports)
  removed = by_return.removed(batch.returns, standing, batch.duplicates.rows)
  shown_excluded = by_return.exclusions(batch.returns, batch.reports, batch.exclusions)
  findings = List.filled_by(batch.returns.size, at => Finding {
    ..audit_return(batch.office, batch.returns.key_at(at), batch.returns.value_at(at), counted[at]),
    replaced: replaced[at],
    removed: removed[at],
    excluded: shown_excluded[at],
  })

  prove every at, finding in findings {
    rules.is_right(batch.office, batch.returns.value_at(at), finding)
  } by {
    spec declared = batch.returns.value_at(at)
    counted_once(standing.values(), amounts, excluded, finding.id)
    is_right_by_figures(
      batch.office,
      declared,
      finding,
      audit_return(batch.office, finding.id, declared, counted[at]),
    )
  }

  prove every at, finding in findings { rules.lists_effective_reports(batch, finding) } by {
    rows_are_effective(batch, standing, amounts, excluded, counted[at], finding)
  }

  totals = Totals {
    effective: findings.sum(finding => finding.totals.effective),
    placed: findings.sum(finding => finding.totals.placed),
    uncovered: findings.sum(finding => finding.totals.uncovered),
  }

  Audit { totals, returns: findings }
}

// The two checks share a loop so that the first report to fail either is the one that's refused.
fn check_returns_and_total(
  batch: Batch,
  standing: Reports,
  amounts: Map<Text, Amount>,
  excluded: Set<Text>,
) {
  proved require amounts.keys() == standing.keys()
  claim succeeds
    == ((every _, report in standing { rules.has_return_and_line(batch, report) })
      and standing.keys().sum(id => cents_counted(amounts, excluded, id)) <= Int.max_value())

  var total: Money = 0  // No later sum is larger than this one.
  for at in 0..standing.size {
    invariant total.units == standing.keys()[..at].sum(id => cents_counted(amounts, excluded, id))

    report = standing.value_at(at)
    check_return_and_line(batch, report)
    if excluded.has(standing.key_at(at)) { continue }
    total = total.checked_add(amounts.value_at(at))
      else fail report.refusal("the reports add up to more than can be counted")
  }
}

// A gap in the office's own files is refused, so that it can't look like a filer's shortfall.
fn check_return_and_line(batch: Batch, report: Report) {
  if not batch.returns.has(report.return_id) {
    fail report.refusal("there's no return {report.return_id}")
  }

  if batch.office.lines_for(report.category).is_empty() {
    fail report.refusal("the table permits no line for the category {report.category}")
  }
}

// `reports` are those that count, with their effective amounts. The lists that only explain the
// figures are left empty, for `audit` to fill.
pub fn audit_return(
  office: Table,
  id: Str,
  declared: Map<Text, Amount>,
  reports: [Report],
) -> Finding {
  claim result.id == id and result.reports.size == reports.size
  claim every at, row in result.reports { is_row_for(reports[at], row) }
  claim if reports.all_distinct(report => report.id) { rules.is_right(office, declared, result) }

  filing = Filing {
    reports: reports.map(report => Income { category: report.category, amount: report.amount }),
    declared,
  }

  best = best_fit(office, filing)
  totals = Totals {
    effective: filing.reports.sum(income => income.amount),
    placed: best.placement.shares.sum(share => share.amount),
    uncovered: best.uncovered,
  }

  lines = declared.map((line, amount) => {
    unused = best.placement.unused_on(line)
    FilledLine {
      line,
      declared: amount,
      absorbed: amount - unused,
      unused,
      is_in_table: office.has_line(line),
    }
  })

  shortfalls = best.shortfalls.map(group => Shortfall {
    reports: group.reports.map(at => reports[at].id),
    lines: group.lines,
    effective: group.reported,
    declared: group.declared,
    excess: group.excess(),
  })

  finding = Finding {
    id,
    totals,
    replaced: [],
    removed: [],
    excluded: [],
    reports: placed_reports(reports, best.placement),
    lines,
    shortfalls,
  }

  spec groups = rules.groups_of(finding)
  prove if reports.all_distinct(report => report.id) {
    rules.are_true_groups(office, declared, 0, finding.reports, groups, best.uncovered)
  } by {
    named_groups_are_true(office, filing, 0, filing, finding.reports, best, groups)
  }

  finding
}

fn placed_reports(reports: [Report], placement: Placement) -> List<PlacedReport> {
  claim result.size == reports.size
  claim every at, row in result {
    is_row_for(reports[at], row)
      and placement.uncovered.get(at) == row.uncovered
      and rules.cents_in_portions(row) == cents_placed(placement.shares, at)
      and every portion in row.placed {
        any share in placement.shares { share.report == at and share.line == portion.line }
      }
  }

  claim result.sum(row => rules.cents_in_portions(row))
    == placement.shares.sum(share => share.amount.units)
  claim every line: Text {
    rules.cents_on_line(result, line) == cents_absorbed(placement.shares, line)
  }

  var rows = List<PlacedReport>()
  for at, report in reports {
    rows.push(PlacedReport {
      id: report.id,
      payer: report.payer,
      category: report.category,
      effective: report.amount,
      placed: [],
      uncovered: placement.uncovered[at],
    })
  }

  for share in placement.shares {
    rows[share.report].placed.push(Portion { line: share.line, amount: share.amount })
  }

  rows
}
