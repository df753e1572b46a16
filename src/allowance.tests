import ./fit { best_fit }
import ./samples { filing_of, sample_table }

fn unexplained(reports: [(Str, Amount)], declared: [(Str, Amount)]) -> Amount {
  office = sample_table()
  filing = filing_of(reports, declared)
  allowance = allowance_for(filing.declared, 0.49)
  best_fit(office, with_allowances(office, filing, allowance)).uncovered
}

test "a line has one allowance, however many reports use it" {
  expect unexplained([("salary", 100.49)], [("wages", 100)]) == 0
  expect unexplained([("salary", 100.30), ("salary", 200.30)], [("wages", 300)]) == 0.11
}

test "a line with no row has an allowance too" {
  expect unexplained([("salary", 0.40)], [("business", 100)]) == 0
  expect unexplained([("fees", 200.99)], [("business", 200)]) == 0.01
}

test "only the reports that are permitted on a line can use its allowance" {
  expect unexplained([("fees", 0.10), ("card", 100.80)], [("business", 100), ("wages", 5)]) == 0.31
}

test "cents on any line, even one that isn't in the table, mean that nothing was rounded" {
  line = each("business", "tips")
  expect unexplained([("salary", 100.30)], [("wages", 100), (line, each(0.01, 5.50))]) == 0.30
}

test "an allowance may take a line past the largest amount" {
  most_dollars: Amount = 92233720368547758
  expect unexplained([("salary", money.largest)], [("wages", most_dollars)]) == 0
  expect unexplained([("salary", money.largest)], [("wages", most_dollars - 1)]) == 0.58
  expect unexplained([("salary", most_dollars - 5), ("card", 5)], [("wages", most_dollars)]) == 4.51
}
