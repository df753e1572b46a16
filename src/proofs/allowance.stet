// Why a filing with its allowances declared has the same placements as the rule allows, although
// it leaves some lines out and stops others at the largest amount.
part of allowance

pub spec fn has_allowances(office: Table, filing: Filing, allowance: Int, eased: Filing) -> Bool {
  eased.reports == filing.reports
    and (every line: Text {
      eased.declared_on(line).units <= filing.declared_on(line).units + allowance
    })
    and every report in filing.reports {
      every line in office.lines_for(report.category) {
        eased.declared_on(line).units
          == min(filing.declared_on(line).units + allowance, Int.max_value())
      }
    }
}

pub proof fn same_placements(
  office: Table,
  filing: Filing,
  allowance: Int,
  eased: Filing,
  shares: [Share],
) {
  require has_allowances(office, filing, allowance, eased)
  require filing.reports.sum(report => report.amount.units) <= Int.max_value()
  claim is_permitted(office, eased, shares) == is_permitted_with(office, filing, allowance, shares)

  if is_permitted_with(office, filing, allowance, shares) {
    placed_within_reports(filing, shares, filing.reports.size)
    prove every line: Text {
      cents_absorbed(shares, line) <= eased.declared_on(line).units
    } by {
      sum_le(
        shares,
        share => if share.line == line { share.amount.units } else { 0 },
        share => if share.report < filing.reports.size { share.amount.units } else { 0 },
      )
    }
  }
}

proof fn placed_within_reports(filing: Filing, shares: [Share], count: Int) {
  require 0 <= count <= filing.reports.size
  require every at, report in filing.reports { cents_placed(shares, at) <= report.amount.units }
  decreases count
  claim shares.sum(share => if share.report < count { share.amount.units } else { 0 })
    <= filing.reports[..count].sum(report => report.amount.units)

  if count > 0 { placed_within_reports(filing, shares, count - 1) }
}
