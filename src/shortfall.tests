import ./samples { filing_of, sample_table }

test "a group has every line that its reports may use, and counts each once" {
  filing =
    filing_of([("fees", 100), ("salary", 7), ("card", 50.25)], [("business", 120), ("wages", 500)])
  group = group_of(sample_table(), filing, [0, 2])
  expect group
    == Group { reports: [0, 2], lines: ["business", "other"], reported: 150.25, declared: 120 }
  expect group.excess() == 30.25
}

test "groups overlap if any two share a report or a line" {
  (report, line, is_shared) = each((2, "other", false), (0, "other", true), (2, "business", true))
  groups = [
    Group { reports: [0], lines: ["business"], reported: 1, declared: 0 },
    Group { reports: [1], lines: ["wages"], reported: 1, declared: 0 },
    Group { reports: [report], lines: [line], reported: 1, declared: 0 },
  ]

  expect has_overlap(groups) == is_shared
}
