// Audits every return in a batch.
import ./corrections { is_corrected }
import ./duplicates { cents_removed, effective_amounts }
import ./exclusions { excluded_ids, is_excluded }
import ./findings {
  Audit, ExcludedReport, FilledLine, Finding, PlacedReport, Portion, Removal, ReplacedReport,
  Shortfall, Totals,
}
import ./fit { best_fit }
import ./money { Amount, Money }
import ./permitted { Table }
import ./placement { Filing, Income, Placement, cents_absorbed, cents_placed }
import ./proofs/groups { named_groups_are_true }
import ./records { Batch, Duplicate, Exclusion, Report, Reports, Returns, is_keyed_by_id }
import ./refusal { Refusal }
import ./rules

part proofs/audit

// All that concerns one return. Its reports have their effective amounts.
data CaseFile {
  declared: Map<Text, Amount>,
  replaced: List<ReplacedReport> = [],
  removed: List<Removal> = [],
  excluded: List<ExcludedReport> = [],
  reports: List<Report> = [],
}

pub fn audit(batch: Batch) -> Audit {
  proved require is_keyed_by_id(batch.reports)
  claim if succeeds { rules.is_right_audit(batch, result) }

  // A return's figures come from the table, what it declares and its own reports that count. Rule
  // 12 follows from this, in `other_returns_keep_their_figures`.
  claim if succeeds {
    corrections.standing(batch.reports) returns kept
      and effective_amounts(kept, batch.duplicates) returns left
      and every at, finding in result.returns {
        any case: CaseFile {
          identical(case.declared, batch.returns.value_at(at))
            and case.reports == counted_reports(kept.values(), left, batch.exclusions, finding.id)
            and audit_return(batch.office, finding.id, case) returns _
            and audit_return(batch.office, finding.id, case) == finding
        }
      }
  }

  // Exactly which batches are refused. The claim on `standing` says which corrections are.
  claim if corrections.standing(batch.reports) returns kept {
    succeeds == rules.can_be_audited(batch, kept)
  } else {
    fails
  }

  standing = corrections.standing(batch.reports)
  amounts = effective_amounts(standing, batch.duplicates)
  excluded = excluded_ids(batch, standing)
  var cases = case_files(batch, standing, amounts, excluded)
  note_replaced(edit cases, batch.reports)
  note_removed(edit cases, standing, batch.duplicates.rows)
  note_excluded(edit cases, batch.reports, batch.exclusions)

  findings = cases.map((id, case) => audit_return(batch.office, id, case))
  prove every at, finding in findings {
    finding.id == cases.key_at(at)
      and holds_reports_of(finding.id, standing, amounts, excluded, cases.value_at(at).reports)
  }

  prove every at, _ in findings {
    identical(cases.value_at(at).declared, batch.returns.value_at(at))
  }

  prove every at, finding in findings {
    rules.is_right(batch.office, cases.value_at(at).declared, finding)
  }

  prove every at, finding in findings { rules.lists_effective_reports(batch, finding) } by {
    rows_are_effective(batch, standing, amounts, excluded, cases.value_at(at).reports, finding)
  }

  totals = Totals {
    effective: findings.sum(finding => finding.totals.effective),
    placed: findings.sum(finding => finding.totals.placed),
    uncovered: findings.sum(finding => finding.totals.uncovered),
  }

  Audit { totals, returns: findings }
}

// Sorts the reports that count by return. A gap in the office's own files is refused here, so that
// it can't look like a filer's shortfall.
fn case_files(
  batch: Batch,
  standing: Reports,
  amounts: Map<Text, Amount>,
  excluded: Set<Text>,
) -> Map<Text, CaseFile> {
  proved require is_keyed_by_id(standing)
  proved require every id: Text { excluded.has(id) == is_excluded(batch.exclusions, id) }
  claim if succeeds {
    result.keys() == batch.returns.keys() and has_no_exclusions(result)
  }

  claim if succeeds {
    every id, case in result {
      identical(case.declared, batch.returns[id])
        and holds_reports_of(id, standing, amounts, excluded, case.reports)
        and case.reports == counted_reports(standing.values(), amounts, batch.exclusions, id)
    }
  }

  claim succeeds
    == ((every _, report in standing { rules.has_return_and_line(batch, report) })
      and standing.keys().sum(id => cents_counted(amounts, excluded, id)) <= Int.max_value())

  var cases = Map<Text, CaseFile>()
  for id, declared in batch.returns { cases[id] = CaseFile { declared } }

  var total: Money = 0  // No later sum is larger than this one.
  for id, report in standing {
    invariant total.units == standing.keys()[..standing.size - _rest.size()]
      .sum(done => cents_counted(amounts, excluded, done))
    invariant cases.keys() == batch.returns.keys() and has_no_exclusions(cases)
    invariant every return_id, case in cases {
      identical(case.declared, batch.returns[return_id])
        and case.reports.all_distinct(held => held.id)
        and every held in case.reports {
          not _rest.has(held.id)
            and not excluded.has(held.id)
            and is_effective_report(return_id, standing, amounts, held)
        }
    }

    invariant every return_id, case in cases {
      case.reports == counted_reports(
        standing.values()[..standing.size - _rest.size()],
        amounts,
        batch.exclusions,
        return_id,
      )
    }

    invariant every done, filed in standing {
      _rest.has(done)
        or excluded.has(done)
        or (cases.get(filed.return_id) is some(case)
          and any held in case.reports { held.id == done })
    }

    edit case =
      cases.get(report.return_id) else fail report.refusal("there's no return {report.return_id}")
    if batch.office.lines_for(report.category).is_empty() {
      fail report.refusal("the table permits no line for the category {report.category}")
    }

    if excluded.has(id) { continue }
    total = total.checked_add(amounts[id])
      else fail report.refusal("the reports add up to more than can be counted")
    case.reports.push(Report { ..report, amount: amounts[id] })
  }

  cases
}

// This and the next two only add to what a finding explains, and change no figure.
fn note_replaced(edit cases: Map<Text, CaseFile>, reports: Reports) {
  claim have_same_filings(cases, old cases)
  claim has_no_exclusions(cases) == has_no_exclusions(old cases)

  for id, report in reports {
    original = reports[report.corrects else continue]
    edit case = cases.get(original.return_id) else continue  // That may be what was corrected.
    case.replaced.push(ReplacedReport {
      id: original.id,
      amount: original.amount,
      corrected_by: id,
    })
  }
}

fn note_removed(edit cases: Map<Text, CaseFile>, standing: Reports, duplicates: [Duplicate]) {
  claim have_same_filings(cases, old cases)
  claim has_no_exclusions(cases) == has_no_exclusions(old cases)

  for duplicate in duplicates {
    Duplicate { report, amount, also_in, document, .. } = duplicate
    cases[standing[report].return_id].removed.push(Removal { report, amount, also_in, document })
  }
}

fn note_excluded(edit cases: Map<Text, CaseFile>, reports: Reports, exclusions: [Exclusion]) {
  proved require has_no_exclusions(cases)
  claim have_same_filings(cases, old cases)
  claim every id, case in cases {
    case.excluded == rules.excluded_reports(reports, exclusions, id)
  }

  for exclusion in exclusions {
    filed = reports[exclusion.report]
    cases[filed.return_id].excluded.push(ExcludedReport {
      id: exclusion.report,
      amount: filed.amount,
      reason: exclusion.reason,
    })
  }
}

fn audit_return(office: Table, id: Str, case: CaseFile) -> Finding {
  claim result.id == id
    and result.excluded == case.excluded
    and result.reports.size == case.reports.size
  claim every at, row in result.reports { is_row_for(case.reports[at], row) }
  claim if case.reports.all_distinct(report => report.id) {
    rules.is_right(office, case.declared, result)
  }

  filing = Filing {
    reports: case.reports.map(report => Income {
      category: report.category,
      amount: report.amount,
    }),
    declared: case.declared,
  }

  best = best_fit(office, filing)
  totals = Totals {
    effective: filing.reports.sum(income => income.amount),
    placed: best.placement.shares.sum(share => share.amount),
    uncovered: best.uncovered,
  }

  lines = case.declared.map((line, amount) => {
    unused = best.placement.unused_on(line)
    FilledLine {
      line,
      declared: amount,
      absorbed: amount - unused,
      unused,
      is_in_table: office.has_line(line),
    }
  })

  shortfalls = best.shortfalls.map(group => Shortfall {
    reports: group.reports.map(at => case.reports[at].id),
    lines: group.lines,
    effective: group.reported,
    declared: group.declared,
    excess: group.excess(),
  })

  finding = Finding {
    id,
    totals,
    replaced: case.replaced,
    removed: case.removed,
    excluded: case.excluded,
    reports: placed_reports(case.reports, best.placement),
    lines,
    shortfalls,
  }

  spec groups = rules.groups_of(finding)
  prove if case.reports.all_distinct(report => report.id) {
    rules.are_true_groups(office, case.declared, 0, finding.reports, groups, best.uncovered)
  } by {
    named_groups_are_true(office, filing, 0, filing, finding.reports, best, groups)
  }

  finding
}

fn placed_reports(reports: [Report], placement: Placement) -> List<PlacedReport> {
  claim result.size == reports.size
  claim every at, row in result {
    is_row_for(reports[at], row)
      and placement.uncovered.get(at) == row.uncovered
      and rules.cents_in_portions(row) == cents_placed(placement.shares, at)
      and every portion in row.placed {
        any share in placement.shares { share.report == at and share.line == portion.line }
      }
  }

  claim result.sum(row => rules.cents_in_portions(row))
    == placement.shares.sum(share => share.amount.units)
  claim every line: Text {
    rules.cents_on_line(result, line) == cents_absorbed(placement.shares, line)
  }

  var rows = List<PlacedReport>()
  for at, report in reports {
    rows.push(PlacedReport {
      id: report.id,
      payer: report.payer,
      category: report.category,
      effective: report.amount,
      placed: [],
      uncovered: placement.uncovered[at],
    })
  }

  for share in placement.shares {
    rows[share.report].placed.push(Portion { line: share.line, amount: share.amount })
  }

  rows
}
