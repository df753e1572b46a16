// Lemmas that compare a total over some reports or lines with one over all shares or all reports.
part of shortfall

proof fn placed_by_share(shares: [Share], reports: [Size]) {
  require is_rising(reports)
  claim reports.sum(report => cents_placed(shares, report))
    == shares.sum(share => if reports.has(share.report) { share.amount.units } else { 0 })

  if reports.size > 0 { placed_by_share(shares, reports[..reports.size - 1]) }
}

proof fn absorbed_by_share(shares: [Share], lines: [Text]) {
  claim lines.sum(line => cents_absorbed(shares, line))
    >= shares.sum(share => if lines.has(share.line) { share.amount.units } else { 0 })

  if lines.size > 0 { absorbed_by_share(shares, lines[..lines.size - 1]) }
}

proof fn part_of_uncovered(filing: Filing, shares: [Share], reports: [Size], count: Int) {
  require count >= 0, is_rising(reports), every report in reports { report < count }
  require every report in 0..count { cents_unplaced(filing, shares, report) >= 0 }
  decreases count
  claim reports.sum(report => cents_unplaced(filing, shares, report))
    <= range_list(0, count).sum(report => cents_unplaced(filing, shares, report))

  if count > 0 {
    rest = if reports.last() == count - 1 { reports[..reports.size - 1] } else { reports }
    part_of_uncovered(filing, shares, rest, count - 1)
  }
}
