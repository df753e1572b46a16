// A drawn season of returns, and a model of its worklist that's written from README.md and
// NOTES.md. It has no flow, and finds what's unexplained by trying every set of categories.
import ../money { Amount }
import ../records { Batch }
import ../samples { Files }
import ../unexplained { Assessment, DeclaredLine, EffectiveReport, UnexplainedGroup }
import ../worklist { Tally, Worklist }
import ./year { Category, LineSet }

// Amounts are a few dollars, so that an allowance often decides the outcome.
pub type Dollars = Int where 0 <= it <= 3
pub type Pennies = Int where 0 <= it <= 99
pub type Line = Int where 0 <= it < 5  // The last is never in the table.

// A line of `dollars` may have no row, and `cents` are added to one line. The `disproved` reports
// are in the files, and excluded, so the model takes no notice of them.
pub data Filer {
  dollars: [Dollars?; 5],
  cents: (Line, Pennies)?,
  reports: List<(Category, Dollars, Pennies)>,
  disproved: List<(Category, Dollars)> = [],
}

pub data Season { permits: [LineSet; 3], filers: List<Filer> }

// Returns none for a line with no row. A return needs a row, so one with none declares 0.
fn Filer.row(self, line: Int) -> Int? {
  if @cents is some((at, cents)) and at == line { return (@dollars[line] else 0) * 100 + cents }
  if line == 0 and @dollars.all(dollars => dollars is none) { return 0 }
  (try @dollars[line]) * 100
}

fn Filer.reported(self, report: Int) -> Int { @reports[report].1 * 100 + @reports[report].2 }

const all_lines: List<Int> = [0, 1, 2, 3, 4]

fn Season.lines_for(self, category: Int) -> List<Int> {
  all_lines.filter(line => ((@permits[category] >> line) & 1) == 1)
}

// Ids count down, so that their order isn't that of the files.
fn return_id(at: Int) -> Text { "f{999 - at}" }

fn report_id(at: Int, report: Int) -> Text { "R{999 - at}-{999 - report}" }

pub fn Season.files(self) -> Files {
  var permitted = List<Text>(), returns = List<Text>(), reports = List<Text>()
  var excluded = List<Text>()
  for category in 0..3 {
    for line in @lines_for(category) { permitted.push("c{category},l{line}") }
  }

  for at, filer in @filers {
    for line in reverse 0..5 {
      amount = Amount.units(filer.row(line) else continue)
      returns.push("{return_id(at)},l{line},{amount}")
    }

    for report, (category, dollars) in filer.disproved {
      reports.push("X{at}-{report},{return_id(at)},Acme,c{category},{dollars},")
      excluded.push("X{at}-{report},namesake")
    }

    for report, (category, _, _) in filer.reports {
      amount = Amount.units(filer.reported(report))
      reports.push("{report_id(at, report)},{return_id(at)},P{report},c{category},{amount},")
    }
  }

  Files { permitted, returns, reports, duplicates: [], excluded }
}

pub fn Season.batch(self) -> Batch { @files().batch() }

// The lines that these reports may use, in the order in which they come up.
fn Season.lines_of(self, filer: Filer, reports: [Int]) -> List<Int> {
  var lines = List<Int>()
  for report in reports {
    for line in @lines_for(filer.reports[report].0) { lines.push_unique(line) }
  }

  lines
}

fn Season.excess(self, filer: Filer, reports: [Int], allowance: Int) -> Int {
  reports.sum(report => filer.reported(report))
    - @lines_of(filer, reports).sum(line => (filer.row(line) else 0) + allowance)
}

// The smallest set of reports that has the largest excess. By Hall's theorem, that excess is the
// least that a placement can leave.
fn Season.worst_reports(self, filer: Filer, allowance: Int) -> List<Int> {
  var worst = List<Int>()
  for set in 0..8 {
    var members = List<Int>()
    for report, (category, _, _) in filer.reports {
      if ((set >> category) & 1) == 1 and filer.reported(report) > 0 { members.push(report) }
    }

    rank = (@excess(filer, members, allowance), -members.size)
    if rank > (@excess(filer, worst, allowance), -worst.size) { worst = members }
  }

  worst
}

// Reports are in one group if shared lines link them. Groups go by their first reports.
fn Season.split(self, filer: Filer, reports: [Int]) -> List<List<Int>> {
  var groups = List<List<Int>>()
  for first in reports {
    if groups.any(group => group.has(first)) { continue }
    var group: List<Int> = [first]
    for _ in 0..3 {
      lines = @lines_of(filer, group)
      group = reports.filter(report => @lines_of(filer, [report]).any(line => lines.has(line)))
    }

    groups.push(group)
  }

  groups
}

pub fn Season.assessment(self, at: Int, rounding: Pennies) -> Assessment {
  filer = @filers[at]
  allowance = if filer.cents is some((_, cents)) and cents > 0 { 0 } else { rounding }
  worst = @worst_reports(filer, allowance)
  Assessment {
    id: return_id(at),
    unexplained: Amount.units(@excess(filer, worst, allowance)),
    uncovered: Amount.units(@excess(filer, @worst_reports(filer, 0), 0)),
    groups: @split(filer, worst).map(group => {
      lines = @lines_of(filer, group)
      UnexplainedGroup {
        reports: group.map(report => report_id(at, report)),
        lines: lines.map(line => "l{line}"),
        effective: Amount.units(group.sum(report => filer.reported(report))),
        declared: Amount.units(lines.sum(line => filer.row(line) else 0)),
        allowance: Amount.units(lines.size * allowance),
        unexplained: Amount.units(@excess(filer, group, allowance)),
      }
    }),
    reports: worst.map(report => EffectiveReport {
      id: report_id(at, report),
      payer: "P{report}",
      category: "c{filer.reports[report].0}",
      effective: Amount.units(filer.reported(report)),
    }),
    not_in_table: all_lines.reversed().filter_map(line => {
      if @permits.any(set => ((set >> line) & 1) == 1) { return none }
      DeclaredLine { line: "l{line}", declared: Amount.units(try filer.row(line)) }
    }),
  }
}

pub fn Season.worklist(self, rounding: Pennies, minimum: Amount) -> Worklist {
  var outcomes = ["listed", "small", "rounding", "covered", "all"].map(outcome => {
    Tally { outcome, returns: 0, uncovered: 0, unexplained: 0 }
  })

  var returns = List<Assessment>()
  for at in 0..@filers.size {
    found = @assessment(at, rounding)
    applies = [
      found.unexplained > 0 and found.unexplained >= minimum,
      found.unexplained > 0 and found.unexplained < minimum,
      found.uncovered > 0 and found.unexplained == 0,
      found.uncovered == 0,
      true,
    ]

    for row in 0..5 {
      if not applies[row] { continue }
      outcomes[row].returns += 1
      outcomes[row].uncovered += found.uncovered
      outcomes[row].unexplained += found.unexplained
    }

    if applies[0] {
      returns.insert(returns.count(other => other.unexplained >= found.unexplained), found)
    }
  }

  Worklist { outcomes, returns }
}
