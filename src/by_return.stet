// Sorts the batch's reports, and the rows that explain them, by the return that each is about.
import ./findings { ExcludedReport, Removal, ReplacedReport }
import ./money { Amount }
import ./records { Duplicate, Exclusion, Report, Reports }
import ./rules

pub type ByReturn<T> { lists: Map<Text, List<T>> }

// The items are in the order in which they were added.
pub fn ByReturn.of(self, return_id: Str) -> [T] { @lists.get(return_id) else [] }

fn ByReturn.add(edit self, return_id: Str, take item: T) {
  @lists.get_or_insert(return_id, []).push(item)
}

// The reports that count on a return are those that stand and aren't excluded, with their effective
// amounts.
pub spec fn counted_reports(
  standing: [Report],
  amounts: Map<Text, Amount>,
  excluded: Set<Text>,
  return_id: Str,
) -> [Report] {
  standing.filter_map(filed => {
    if filed.return_id != return_id or excluded.has(filed.id) { return none }
    Report { ..filed, amount: try amounts.get(filed.id) }
  })
}

pub fn counted(
  standing: Reports,
  amounts: Map<Text, Amount>,
  excluded: Set<Text>,
) -> ByReturn<Report> {
  claim every id: Text {
    result.of(id) == counted_reports(standing.values(), amounts, excluded, id)
  }

  var sorted = ByReturn<Report> { lists: Map() }
  for _, report in standing {
    invariant every id: Text {
      sorted.of(id)
        == counted_reports(standing.values()[..standing.size - _rest.size()], amounts, excluded, id)
    }

    if excluded.has(report.id) { continue }
    sorted.add(report.return_id, Report { ..report, amount: amounts[report.id] })
  }

  sorted
}

// A replaced report goes under the return that it named. That needn't exist, since it may be what
// was corrected.
pub fn replaced(reports: Reports) -> ByReturn<ReplacedReport> {
  var sorted = ByReturn<ReplacedReport> { lists: Map() }
  for id, report in reports {
    original = reports[report.corrects else continue]
    sorted.add(original.return_id, ReplacedReport {
      id: original.id,
      amount: original.amount,
      corrected_by: id,
    })
  }

  sorted
}

pub fn removed(standing: Reports, rows: [Duplicate]) -> ByReturn<Removal> {
  var sorted = ByReturn<Removal> { lists: Map() }
  for row in rows {
    Duplicate { report, amount, also_in, document, .. } = row
    sorted.add(standing[report].return_id, Removal { report, amount, also_in, document })
  }

  sorted
}

pub fn exclusions(reports: Reports, rows: [Exclusion]) -> ByReturn<ExcludedReport> {
  claim every id: Text { result.of(id) == rules.excluded_reports(reports, rows, id) }

  var sorted = ByReturn<ExcludedReport> { lists: Map() }
  for row in rows {
    filed = reports[row.report]
    sorted.add(filed.return_id, ExcludedReport {
      id: row.report,
      amount: filed.amount,
      reason: row.reason,
    })
  }

  sorted
}
