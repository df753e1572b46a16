// What an audit tells the office, by the names in the office's own files.
import json { Json }
import ./money { Amount }

pub data Audit { totals: Totals, returns: List<Finding> }

// This is what --json prints, so renaming a field in this file changes the output.
pub Audit is Json

pub data Totals { effective: Amount, placed: Amount, uncovered: Amount }

// The outcome for one return. It's flagged if it has any shortfalls.
pub data Finding {
  id: Text,
  totals: Totals,
  replaced: List<ReplacedReport>,
  removed: List<Removal>,
  excluded: List<ExcludedReport>,
  reports: List<PlacedReport>,
  lines: List<FilledLine>,
  shortfalls: List<Shortfall>,
}

// A report that named this return, and no longer counts.
pub data ReplacedReport { id: Text, amount: Amount, corrected_by: Text }

// Double reporting that was taken out of `report`.
pub data Removal { report: Text, amount: Amount, also_in: Text, document: Text }

// A report that an examiner excluded. `amount` is what its payer filed.
pub data ExcludedReport { id: Text, amount: Amount, reason: Text }

pub data PlacedReport {
  id: Text,
  payer: Text,
  category: Text,
  effective: Amount,
  placed: List<Portion>,
  uncovered: Amount,
}

pub data Portion { line: Text, amount: Amount }

// A line that isn't in the table can absorb nothing, which may mean that it was misspelled.
pub data FilledLine {
  line: Text,
  declared: Amount,
  absorbed: Amount,
  unused: Amount,
  is_in_table: Bool,
}

// Reports that together exceed every line available to them.
pub data Shortfall {
  reports: List<Text>,
  lines: List<Text>,
  effective: Amount,
  declared: Amount,
  excess: Amount,
}

pub fn Finding.is_flagged(self) -> Bool { not @shortfalls.is_empty() }

pub fn Audit.flagged_count(self) -> Int { @returns.count(finding => finding.is_flagged()) }
