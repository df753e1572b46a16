// A small table and a short way to write a filing, for the tests of several modules.
import ./money { Amount }
import ./permitted { Table }
import ./placement { Filing, Income }

pub fn sample_table() -> Table {
  var office = Table()
  office.permit("fees", "business")
  office.permit("fees", "other")
  office.permit("card", "business")
  office.permit("salary", "wages")
  office
}

pub fn filing_of(reports: [(Str, Amount)], declared: [(Str, Amount)]) -> Filing {
  Filing {
    reports: reports.map(((category, amount)) => Income { category, amount }),
    declared: Map.of(declared, ((line, amount)) => (Text(line), amount)),
  }
}
