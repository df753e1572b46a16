// The office's records, as they are once its files have been read.
import ./money { Amount }
import ./permitted { Table }
import ./refusal { Refusal }

// All that the office supplies.
pub data Batch {
  office: Table,
  returns: Returns,
  reports: Reports,
  duplicates: Duplicates,
  exclusions: List<Exclusion> = [],
}

// What each return declares on each of its lines.
pub type Returns = Map<Text, Map<Text, Amount>>

// A payer's report, as it was filed. `corrects` is the id of the report that it replaces.
pub data Report {
  row: Int,
  id: Text,
  return_id: Text,
  payer: Text,
  category: Text,
  amount: Amount,
  corrects: Text?,
}

// Reports by their ids.
pub type Reports = Map<Text, Report>

pub spec fn is_keyed_by_id(reports: Reports) -> Bool {
  every id, report in reports { report.id == id }
}

pub fn Report.refusal(self, message: Str) -> Refusal {
  Refusal { file: :reports, row: @row, message }
}

// Documented double reporting. A file either names each row's payment, or has no such column, and
// then each document stands for one payment.
pub data Duplicates { names_payments: Bool, rows: List<Duplicate> }
  where names_payments or every row in rows { row.payment == row.document }

// `amount` of `report` is a payment that's also in `also_in`, where it stays. `payment` says which
// of the return's payments that is.
pub data Duplicate {
  row: Int,
  report: Text,
  also_in: Text,
  amount: Amount,
  document: Text,
  payment: Text,
}

pub fn Duplicate.refusal(self, message: Str) -> Refusal {
  Refusal { file: :duplicates, row: @row, message }
}

// An examiner's decision that a report, which its filer has disproved, counts for nothing. `amount`
// and `return_id` are what the row says of that report, or none if it doesn't say.
pub data Exclusion { row: Int, report: Text, reason: Text, amount: Amount?, return_id: Text? }

pub fn Exclusion.refusal(self, message: Str) -> Refusal {
  Refusal { file: :excluded, row: @row, message }
}
