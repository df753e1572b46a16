// Rule 5.
part of rules

// A corrected report is in no finding. `lists_effective_reports` says that its correction is.
pub proof fn original_counts_for_nothing(batch: Batch) {
  require is_keyed_by_id(batch.reports)
  claim if audit(batch) returns found {
    every finding in found.returns {
      every report in finding.reports { not is_corrected(batch.reports, report.id) }
    }
  }
}

// Nobody's report is dropped for one that has nothing to do with it.
pub proof fn no_stranger_is_replaced(reports: Reports) {
  claim if corrections.standing(reports) returns kept {
    every id, report in reports {
      kept.has(id) or any _, later in reports {
        later.corrects == id
          and (later.return_id == report.return_id or later.payer == report.payer)
      }
    }
  }
}
