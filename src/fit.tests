import ./placement { Income }
import ./samples { filing_of, sample_table }

test "a report moves aside for one that has no other line" {
  filing = filing_of([("fees", 100), ("card", 100)], [("business", 100), ("other", 100)])
  fit = best_fit(sample_table(), filing)
  expect fit.shortfalls.is_empty() and fit.uncovered == 0
  expect fit.placement.shares == [
    Share { report: 0, line: "other", amount: 100 },
    Share { report: 1, line: "business", amount: 100 },
  ]
}

test "reports that each fit alone can be a cent too much together" {
  filing = filing_of(
    [("fees", 100), ("salary", 5), ("card", 50.01), ("card", 0)],
    [("business", 120), ("other", 30), ("wages", 1000)],
  )
  expect best_fit(sample_table(), filing).shortfalls
    == [Group { reports: [0, 2], lines: ["business", "other"], reported: 150.01, declared: 150 }]
}

test "unrelated shortfalls are apart, and a report with room elsewhere is in neither" {
  filing = filing_of([("card", 30), ("fees", 9), ("salary", 5)], [("business", 10), ("other", 9)])
  expect best_fit(sample_table(), filing).shortfalls == [
    Group { reports: [0], lines: ["business"], reported: 30, declared: 10 },
    Group { reports: [2], lines: ["wages"], reported: 5, declared: 0 },
  ]
}

test "the largest amount fits exactly" {
  most = Amount.units(Int.max_value())
  filing = filing_of([("fees", most)], [("business", most), ("other", most)])
  expect best_fit(sample_table(), filing).uncovered == 0
  expect best_fit(sample_table(), filing_of([("fees", most)], [])).uncovered == most
}

test "a placement that gives up too early is never accepted" {
  filing = filing_of([("fees", 100), ("card", 100)], [("business", 100), ("other", 100)])
  proposal = Proposal {
    shares: [Share { report: 0, line: "business", amount: 100 }],
    blocked: each([], [[0]], [[1]], [[0, 1]], [[0], [1]]),
  }

  expect verified(sample_table(), filing, proposal) is none
}

// Nothing is declared, so the figures add up however the reports are grouped.
test "groups that share a report or a line are never accepted" {
  filing = filing_of([("fees", 100), ("card", 50), ("unlisted", 1)], [])
  expect verified(sample_table(), filing, Proposal { shares: [], blocked: [[0, 1], [2]] })
    is not none

  proposal = Proposal { shares: [], blocked: each([[0], [1], [2]], [[0, 1, 2], [2]]) }
  expect verified(sample_table(), filing, proposal) is none
}

test "a group that fits its lines is never accepted as evidence" {
  filing = filing_of([("card", 100), ("salary", 5)], [("wages", 5)])
  shares: List<Share> = [Share { report: 1, line: "wages", amount: 5 }]
  expect verified(sample_table(), filing, Proposal { shares, blocked: [[0]] }) is not none
  expect verified(sample_table(), filing, Proposal { shares, blocked: [[0], [1]] }) is none
}

type Category = Int where 0 <= it < 4
type Cents = Int where 0 <= it <= 12

// Hall's theorem: the least that can be left uncovered is the largest excess of any set of
// categories over their lines. This tries every set, and the groups have to be the smallest such
// set.
test "matches a search of every set of categories" (
  permits: [[Bool; 5]; 4],
  reports: List<(Category, Cents)>,
  declared: [Cents?; 5],
) {
  var office = Table(), filing = filing_of([], [])
  for category, row in permits {
    for line, is_allowed in row {
      if is_allowed { office.permit("c{category}", "l{line}") }
    }
  }

  for (category, cents) in reports {
    filing.reports.push(Income { category: "c{category}", amount: Amount.units(cents) })
  }

  for line, cents in declared {
    filing.declared["l{line}"] = Amount.units(cents else continue)
  }

  var worst_excess = 0, worst_reports = List<Size>()
  for set in 0..16 {
    var members = List<Size>(), excess = 0
    for at, (category, cents) in reports {
      if ((set >> category) & 1) == 1 and cents > 0 {
        members.push(at)
        excess += cents
      }
    }

    for line, cents in declared {
      if members.any(at => permits[reports[at].0][line]) { excess -= cents else 0 }
    }

    if (excess, -members.size) > (worst_excess, -worst_reports.size) {
      (worst_excess, worst_reports) = (excess, members)
    }
  }

  fit = best_fit(office, filing)
  expect fit.uncovered.units == worst_excess
  expect fit.shortfalls.flat_map(group => group.reports).sorted() == worst_reports
  lines = fit.shortfalls.flat_map(group => group.lines)
  expect Set.of(lines).size == lines.size
}
