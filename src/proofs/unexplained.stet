// Why the best fit of a filing with its allowances declared leaves the least that the rule allows.
part of unexplained

proof fn best_is_least(office: Table, filing: Filing, allowance: Int, eased: Filing, best: Fit) {
  require has_allowances(office, filing, allowance, eased), is_sound(office, eased, best)
  require filing.reports.sum(report => report.amount.units) <= Int.max_value()
  require every other: List<Share> {
    if is_permitted(office, eased, other) { best.uncovered.units <= cents_uncovered(eased, other) }
  }

  claim rules.is_least_left(office, filing, allowance, best.uncovered.units)

  prove every other: List<Share> {
    is_permitted(office, eased, other) == is_permitted_with(office, filing, allowance, other)
  } by {
    same_placements(office, filing, allowance, eased, other)
  }
}
