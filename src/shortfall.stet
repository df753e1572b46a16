// The evidence for a shortfall: a group of reports that exceed every line available to them.
import ./money { Amount, Money }
import ./permitted { Table }
import ./placement { Filing, Share, cents_absorbed, cents_placed, is_permitted }

part proofs/shortfall

// `reports` are indexes into the filing's reports. `reported` and `declared` are the totals of the
// reports and the lines.
pub data Group { reports: List<Size>, lines: List<Text>, reported: Amount, declared: Amount }

pub fn Group.excess(self) -> Money { @reported - @declared }

// The group counts no report or line twice, has exactly the lines that its reports may use, and has
// the right totals.
pub spec fn is_accurate(office: Table, filing: Filing, group: Group) -> Bool {
  is_rising(group.reports)
    and group.lines.all_distinct(line => line)
    and (every report in group.reports {
      report < filing.reports.size
        and every line in office.lines_for(filing.reports[report].category) {
          group.lines.has(line)
        }
    })
    and (every line in group.lines {
      any report in group.reports { office.lines_for(filing.reports[report].category).has(line) }
    })
    and group.reported.units == group.reports.sum(report => cents_reported(filing, report))
    and group.declared.units == group.lines.sum(line => filing.declared_on(line).units)
}

// No report or line is in two of the groups, so no cent is held against a filer twice.
pub spec fn are_apart(groups: [Group]) -> Bool {
  every j in 0..groups.size {
    every i in 0..j {
      (every report in groups[i].reports { not groups[j].reports.has(report) })
        and every line in groups[i].lines { not groups[j].lines.has(line) }
    }
  }
}

pub spec fn is_rising(numbers: [Size]) -> Bool {
  every j in 0..numbers.size {
    every i in 0..j { numbers[i] < numbers[j] }
  }
}

pub spec fn cents_reported(filing: Filing, report: Int) -> Int {
  if filing.reports.get(report) is some(income) { income.amount.units } else { 0 }
}

// All that the shares leave of the filing's reports.
pub spec fn cents_uncovered(filing: Filing, shares: [Share]) -> Int {
  range_list(0, filing.reports.size).sum(report => cents_unplaced(filing, shares, report))
}

pub spec fn cents_unplaced(filing: Filing, shares: [Share], report: Int) -> Int {
  cents_reported(filing, report) - cents_placed(shares, report)
}

// Returns the group of these reports, which have to be in rising order.
pub fn group_of(office: Table, filing: Filing, reports: [Size]) -> Group {
  require every i in 1..reports.size { reports[i - 1] < reports[i] }
  claim result.reports == reports and is_accurate(office, filing, result)

  var available = Set<Text>()
  for at, report in reports {
    invariant every done in reports[..at] {
      done < filing.reports.size
        and every line in office.lines_for(filing.reports[done].category) { available.has(line) }
    }

    invariant every line in available {
      any done in reports[..at] { office.lines_for(filing.reports[done].category).has(line) }
    }

    available.extend(office.lines_for(filing.reports[report].category))
  }

  lines = available.keys()

  Group {
    reports,
    lines,
    reported: reports.sum(report => filing.reports[report].amount),
    declared: lines.sum(line => filing.declared_on(line)),
  }
}

pub fn has_overlap(groups: [Group]) -> Bool {
  claim result or are_apart(groups)

  var reports = Set<Size>(), lines = Set<Text>()
  for at, group in groups {
    invariant every earlier in groups[..at] {
      (every report in earlier.reports { reports.has(report) })
        and every line in earlier.lines { lines.has(line) }
    }

    if group.reports.any(report => reports.has(report)) { return true }
    if group.lines.any(line => lines.has(line)) { return true }
    reports.extend(group.reports)
    lines.extend(group.lines)
  }

  false
}

// However the money is placed, the group's excess stays uncovered, in the group's own reports.
pub proof fn excess_is_unavoidable(office: Table, filing: Filing, group: Group, shares: [Share]) {
  require is_accurate(office, filing, group), is_permitted(office, filing, shares)
  claim group.reports.sum(report => cents_placed(shares, report)) <= group.declared.units
  claim group.reported.units - group.declared.units <= cents_uncovered(filing, shares)

  part_of_uncovered(filing, shares, group.reports, filing.reports.size)
  placed_by_share(shares, group.reports)
  absorbed_by_share(shares, group.lines)
  sum_le(
    shares,
    share => if group.reports.has(share.report) { share.amount.units } else { 0 },
    share => if group.lines.has(share.line) { share.amount.units } else { 0 },
  )
  sum_le(group.lines, line => cents_absorbed(shares, line), line => filing.declared_on(line).units)
}
