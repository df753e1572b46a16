import ./season { Filer, Pennies, Season }

fn worklist_of(drawn: Season, rounding: Rounding, minimum: Amount) -> Worklist {
  draw_up(drawn.batch(), rounding, minimum)
}

test "a worklist matches the model" (drawn: Season, rounding: Pennies, cents: u8) {
  minimum = Amount.units(cents)
  expect worklist_of(drawn, Rounding.units(rounding), minimum) == drawn.worklist(rounding, minimum)
}

// Each filer declares 0, and has one report of these cents, which has one line.
fn season_of(reported: List<Pennies>) -> Season {
  Season {
    permits: [1, 1, 1],
    filers: reported.map(cents => Filer {
      dollars: [none; 5],
      cents: none,
      reports: [(0, 0, cents)],
    }),
  }
}

test "each outcome begins at its exact cent" {
  outcomes = worklist_of(season_of([0, 1, 49, 50, 58, 59]), 0.49, 0.10).outcomes
  expect outcomes == [
    Tally { outcome: "listed", returns: 1, uncovered: 0.59, unexplained: 0.10 },
    Tally { outcome: "small", returns: 2, uncovered: 1.08, unexplained: 0.10 },
    Tally { outcome: "rounding", returns: 2, uncovered: 0.50, unexplained: 0 },
    Tally { outcome: "covered", returns: 1, uncovered: 0, unexplained: 0 },
    Tally { outcome: "all", returns: 6, uncovered: 2.17, unexplained: 0.20 },
  ]
}

test "many ties keep the order of the returns file" {
  drawn = season_of(List.filled_by(100, at => at * 7 % 4))
  expect worklist_of(drawn, 0, 0) == drawn.worklist(0, 0)
}

test "with no rounding and no minimum, the flagged returns are listed" (drawn: Season) {
  flagged = audit(drawn.batch()).returns.filter(finding => finding.is_flagged())
  listed = worklist_of(drawn, 0, 0).returns
  expect Map.of(listed, shown => (shown.id, shown.unexplained))
    == Map.of(flagged, finding => (finding.id, finding.totals.uncovered))
}
