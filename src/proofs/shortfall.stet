// Lemmas that turn a total over reports or lines into a total over shares.
part of shortfall

proof fn placed_by_share(shares: [Share], reports: [Size]) {
  require is_rising(reports)
  claim reports.sum(report => cents_placed(shares, report))
    == shares.sum(share => if reports.has(share.report) { share.amount.units } else { 0 })

  if reports.size > 0 { placed_by_share(shares, reports[..reports.size - 1]) }
}

proof fn absorbed_by_share(shares: [Share], lines: [Text]) {
  claim lines.sum(line => cents_absorbed(shares, line))
    >= shares.sum(share => if lines.has(share.line) { share.amount.units } else { 0 })

  if lines.size > 0 { absorbed_by_share(shares, lines[..lines.size - 1]) }
}
