// What it means to place one filer's reported income on the lines of their return.
import ./money { Amount, Money }
import ./permitted { Table }

// An effective report: what's left after corrections and double reporting.
pub data Income { category: Text, amount: Amount }

// One return, and the income that has to fit into it. A report is known by its index in `reports`.
pub data Filing { reports: List<Income>, declared: Map<Text, Amount> }

// A line that the filer left out has nothing declared on it.
pub fn Filing.declared_on(self, line: Str) -> Amount { @declared.get(line) else 0 }

// A part of one report, put on one line.
pub data Share { report: Size, line: Text, amount: Amount }

pub spec fn cents_placed(shares: [Share], report: Int) -> Int {
  shares.sum(share => if share.report == report { share.amount.units } else { 0 })
}

pub spec fn cents_absorbed(shares: [Share], line: Str) -> Int {
  shares.sum(share => if share.line == line { share.amount.units } else { 0 })
}

// The definition of a permitted placement. It may leave money uncovered. For the worklist, each
// line can take `allowance` cents on top of what's declared.
pub spec fn is_permitted_with(
  office: Table,
  filing: Filing,
  allowance: Int,
  shares: [Share],
) -> Bool {
  (every share in shares {
    share.report < filing.reports.size
      and office.lines_for(filing.reports[share.report].category).has(share.line)
  })
    and (every at, report in filing.reports { cents_placed(shares, at) <= report.amount.units })
    and (every line: Text {
      cents_absorbed(shares, line) <= filing.declared_on(line).units + allowance
    })
}

// The same with no allowance, as in the findings.
pub spec fn is_permitted(office: Table, filing: Filing, shares: [Share]) -> Bool {
  is_permitted_with(office, filing, 0, shares)
}

// Shares, with what they leave of each report and of each declared line.
pub data Placement { shares: List<Share>, uncovered: List<Amount>, unused: Map<Text, Amount> }

// Every cent of every report is either placed or uncovered, and every cent of every line is either
// absorbed or unused.
pub spec fn is_balanced(filing: Filing, placement: Placement) -> Bool {
  placement.uncovered.size == filing.reports.size
    and (every at, report in filing.reports {
      cents_placed(placement.shares, at) + placement.uncovered[at].units == report.amount.units
    })
    and (every line: Text {
      cents_absorbed(placement.shares, line) + placement.unused_on(line).units
        == filing.declared_on(line).units
    })
}

pub fn Placement.unused_on(self, line: Str) -> Amount { @unused.get(line) else 0 }

// Takes each share out of its report and its line. Returns none if the shares aren't permitted.
pub fn place(office: Table, filing: Filing, shares: [Share]) -> Placement? {
  claim if result is some(placement) {
    placement.shares == shares
      and is_permitted(office, filing, shares)
      and is_balanced(filing, placement)
  }

  var placement = Placement {
    shares: [],
    uncovered: filing.reports.map(report => report.amount),
    unused: filing.declared,
  }

  for share in shares {
    invariant is_permitted(office, filing, placement.shares) and is_balanced(filing, placement)

    report = try filing.reports.get(share.report)
    if not office.lines_for(report.category).has(share.line) { return none }
    uncovered = try Amount.of(placement.uncovered[share.report] - share.amount)
    unused = try Amount.of(placement.unused_on(share.line) - share.amount)
    placement.uncovered[share.report] = uncovered
    placement.unused[share.line] = unused
    placement.shares.push(share)
  }

  placement
}
