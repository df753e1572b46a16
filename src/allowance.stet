// The room that a line is allowed for what rounding may have taken off it.
import ./money { Amount }
import ./permitted { Table }
import ./placement { Filing, Share, cents_absorbed, cents_placed, is_permitted, is_permitted_with }

part proofs/allowance

// How much rounding may have taken off one line.
pub type Rounding = Amount where it <= 0.99

// What each line of the table is allowed on this return. One amount with cents, on any line, shows
// that the filer didn't round.
pub fn allowance_for(declared: Map<Text, Amount>, rounding: Rounding) -> Rounding {
  if declared.all((_, amount) => amount.units % 100 == 0) { rounding } else { 0 }
}

// The filing as if each line's allowance had been declared. It has just the lines that its reports
// may use, so that a long table doesn't slow down every return.
pub fn with_allowances(office: Table, filing: Filing, allowance: Rounding) -> Filing {
  claim has_allowances(office, filing, allowance.units, result)

  var declared = Map<Text, Amount>()
  for report in filing.reports {
    for line in office.lines_for(report.category) {
      // A batch's reports never add up to more than the largest amount, so a line that has that
      // much can already take them all.
      declared[line] = filing.declared_on(line).checked_add(allowance) else money.largest
    }
  }

  Filing { reports: filing.reports, declared }
}
