// Sorts the batch's reports, and the rows that explain them, by the return that each is about.
import ./findings { ExcludedReport, Removal, ReplacedReport }
import ./money { Amount }
import ./records { Duplicate, Exclusion, Report, Reports, Returns, is_keyed_by_id }
import ./rules

// A list for each return, in the order of the returns file. That's quicker than a Map by id.
pub type ByReturn<T> = List<List<T>>

fn position_of(returns: Returns, id: Str) -> Size {
  returns.position(id) else panic("a standing report's return has been checked")
}

// The reports that count on a return are those that stand and aren't excluded, with their effective
// amounts.
pub spec fn counted_reports(
  standing: [Report],
  amounts: Map<Text, Amount>,
  excluded: Set<Text>,
  return_id: Str,
) -> [Report] {
  standing.filter_map(filed => {
    if filed.return_id != return_id or excluded.has(filed.id) { return none }
    Report { ..filed, amount: try amounts.get(filed.id) }
  })
}

pub fn counted(
  returns: Returns,
  standing: Reports,
  amounts: Map<Text, Amount>,
  excluded: Set<Text>,
) -> ByReturn<Report> {
  proved require is_keyed_by_id(standing), amounts.keys() == standing.keys()
  claim result.size == returns.size and every at, list in result {
    list == counted_reports(standing.values(), amounts, excluded, returns.key_at(at))
  }

  var sorted = List.filled(returns.size, List<Report>())
  for next in 0..standing.size {
    invariant sorted.size == returns.size and every at, list in sorted {
      list == counted_reports(standing.values()[..next], amounts, excluded, returns.key_at(at))
    }

    report = standing.value_at(next)
    if excluded.has(report.id) { continue }
    at = position_of(returns, report.return_id)
    sorted[at].push(Report { ..report, amount: amounts.value_at(next) })
  }

  sorted
}

// A replaced report goes under the return that it named. That needn't exist, since it may be what
// was corrected.
pub fn replaced(returns: Returns, reports: Reports) -> ByReturn<ReplacedReport> {
  var sorted = List.filled(returns.size, List<ReplacedReport>())
  for id, report in reports {
    original = reports[report.corrects else continue]
    at = returns.position(original.return_id) else continue
    sorted[at].push(ReplacedReport { id: original.id, amount: original.amount, corrected_by: id })
  }

  sorted
}

pub fn removed(returns: Returns, standing: Reports, rows: [Duplicate]) -> ByReturn<Removal> {
  var sorted = List.filled(returns.size, List<Removal>())
  for row in rows {
    Duplicate { report, amount, also_in, document, .. } = row
    at = position_of(returns, standing[report].return_id)
    sorted[at].push(Removal { report, amount, also_in, document })
  }

  sorted
}

pub fn exclusions(
  returns: Returns,
  reports: Reports,
  rows: [Exclusion],
) -> ByReturn<ExcludedReport> {
  claim result.size == returns.size and every at, list in result {
    list == rules.excluded_reports(reports, rows, returns.key_at(at))
  }

  var sorted = List.filled(returns.size, List<ExcludedReport>())
  for row in rows {
    filed = reports[row.report]
    at = position_of(returns, filed.return_id)
    sorted[at].push(ExcludedReport { id: row.report, amount: filed.amount, reason: row.reason })
  }

  sorted
}
