import ./samples { filing_of, sample_table }

fn try_shares(shares: [(Size, Str, Amount)]) -> Placement? {
  filing = filing_of([("fees", 100), ("card", 50)], [("business", 120), ("wages", 500)])
  place(sample_table(), filing, shares.map(((report, line, amount)) => Share {
    report,
    line,
    amount,
  }))
}

test "a placement says what's left of each report and line" {
  placement = try_shares([(0, "business", 69.99), (1, "business", 50)]) else panic("it's permitted")
  expect placement.uncovered == [30.01, 0]
  expect placement.unused_on("business") == 0.01 and placement.unused_on("wages") == 500
}

test "a line can be filled, but not by a cent more" {
  expect try_shares([(0, "business", 70), (1, "business", 50)]) is not none
  expect try_shares([(0, "business", 70.01), (1, "business", 50)]) is none
  expect try_shares([(0, "other", 0.01)]) is none
}

test "no more is placed than was reported" {
  expect try_shares([(1, "business", 25), (1, "business", 25.01)]) is none
  expect try_shares([(2, "business", 1)]) is none
}

test "a line with room is no use unless the table permits it" {
  expect try_shares([(0, "wages", 1)]) is none
}
