// Removes documented double reporting. Reports that merely look alike are never merged.
import ./keepers
import ./links { has_circle }
import ./money { Amount, show }
import ./pairs
import ./records { Duplicate, Duplicates, Reports }

pub spec fn cents_removed(rows: [Duplicate], id: Str) -> Int {
  rows.sum(row => if row.report == id { row.amount.units } else { 0 })
}

pub spec fn cents_effective(standing: Reports, rows: [Duplicate], id: Str) -> Int {
  if standing.get(id) is some(report) { report.amount.units - cents_removed(rows, id) } else { 0 }
}

// The files that are accepted. rules/double_reporting.stet has what follows from this.
pub spec fn are_valid(standing: Reports, duplicates: Duplicates) -> Bool {
  rows = duplicates.rows
  pairs.are_valid(standing, duplicates)
    and (every row in rows { cents_effective(standing, rows, row.report) >= 0 })
    and (every row in rows {
      cents_effective(standing, rows, row.also_in) >= keepers.cents_held(rows, row.also_in)
    })
    and (duplicates.names_payments or not has_circle(rows))
}

// Returns what's left of each standing report, by its id and in the same order.
pub fn effective_amounts(standing: Reports, duplicates: Duplicates) -> Map<Text, Amount> {
  claim succeeds == are_valid(standing, duplicates)
  claim if succeeds { has_what_is_left(standing, duplicates.rows, result) }

  pairs.check(standing, duplicates)
  amounts = amounts_left(standing, duplicates.rows)
  check_no_payment_is_lost(duplicates, amounts)
  amounts
}

pub spec fn has_what_is_left(
  standing: Reports,
  rows: [Duplicate],
  amounts: Map<Text, Amount>,
) -> Bool {
  amounts.keys() == standing.keys() and every id, report in standing {
    amounts.get(id) is some(left) and left.units == report.amount.units - cents_removed(rows, id)
  }
}

fn amounts_left(standing: Reports, rows: [Duplicate]) -> Map<Text, Amount> {
  proved require every row in rows { standing.has(row.report) }
  claim succeeds == every row in rows { cents_effective(standing, rows, row.report) >= 0 }
  claim if succeeds { has_what_is_left(standing, rows, result) }

  var amounts = Map<Text, Amount>()
  for id, report in standing { amounts[id] = report.amount }
  for at, row in rows {
    invariant has_what_is_left(standing, rows[..at], amounts)

    prove cents_removed(rows[..at], row.report) + row.amount.units
      <= cents_removed(rows, row.report)
    left = amounts[row.report]
    amounts[row.report] = Amount.of(left - row.amount)
      else fail row.refusal("{row.report} has only {show(left)} left to remove")
  }

  amounts
}

// A payment is lost if its `also_in` has no room for it, or if its rows take it out of every report
// in a circle. `amounts` are after every removal, since a later row may take money out of
// `also_in`.
fn check_no_payment_is_lost(duplicates: Duplicates, amounts: Map<Text, Amount>) {
  proved require every row in duplicates.rows { amounts.has(row.also_in) }

  keepers.check_room(duplicates, amounts)

  // A named payment has one `also_in`, so its rows can't make a circle.
  if not duplicates.names_payments { links.check_no_circle(duplicates.rows) }
}
