// Rule 6. `lists_effective_reports` says that just what's documented is removed, and these say that
// the payment still counts once. `audit` claims that it only accepts a file that `are_valid`.
part of rules

// A payment stays in another report of the same return, which has room for all that stay in it.
pub proof fn keepers_have_room(standing: Reports, file: Duplicates) {
  require duplicates.are_valid(standing, file)
  claim every row in file.rows { is_valid_pair(standing, row) }
  claim every id, _ in standing {
    has_room(file.rows, id, cents_effective(standing, file.rows, id))
  } by {
    keepers.held_is_enough(file.rows, id)
  }
}

// Each named payment stays in one report, and is taken once out of each other that its rows name.
pub proof fn named_payments_count_once(standing: Reports, file: Duplicates) {
  require duplicates.are_valid(standing, file), file.names_payments
  claim every at, one in file.rows {
    every other_at, other in file.rows {
      if name_same_payment(standing, one, other) {
        one.also_in == other.also_in
          and one.report != other.also_in
          and (one.report != other.report or at == other_at)
      }
    }
  }
}

// Where payments aren't named, a document's payment is never taken out of one report twice.
pub proof fn documents_are_taken_out_once(standing: Reports, file: Duplicates) {
  require duplicates.are_valid(standing, file), not file.names_payments
  claim every at, one in file.rows {
    every other_at, other in file.rows {
      if one.document == other.document { one.report != other.report or at == other_at }
    }
  }
}

// Nor is it lost. If `holders` are the reports that have the payment, the rows with its document
// remove it fewer times than it was reported.
pub proof fn payment_still_counts(
  standing: Reports,
  file: Duplicates,
  document: Str,
  holders: [Text],
) {
  require duplicates.are_valid(standing, file), not file.names_payments, holders.size > 0
  claim links.removal_count(file.rows, document, holders) < holders.size

  links.each_removal_merges(file.rows, document, holders)
}

// Whatever is excluded, money that's taken out of a report in a finding is in another that's there.
pub proof fn loses_no_payment(batch: Batch) {
  require is_keyed_by_id(batch.reports)
  claim if audit(batch) returns found {
    every finding in found.returns { keeps_its_payments(batch, finding) }
  }

  if audit(batch) returns found { keepers_are_listed(batch, found.returns) }
}

spec fn keeps_its_payments(batch: Batch, finding: Finding) -> Bool {
  every row in batch.duplicates.rows {
    if row.amount > 0 and any report in finding.reports { report.id == row.report } {
      any keeper in finding.reports { keeper.id == row.also_in and keeper.effective >= row.amount }
    }
  }
}
