// Searches for the best placement, as a flow from a source, through the reports and the lines, to a
// sink. The result is only a proposal, which fit.stet checks.
import graph { UnionFind }
import ./flow { Network }
import ./money { Amount }
import ./permitted { Table }
import ./placement { Filing, Share }

// `blocked` has the reports that have money uncovered, and those that compete with them for room.
// They're in groups that have no line in common, each in rising order.
pub data Proposal { shares: List<Share>, blocked: List<List<Size>> }

// An edge from a report to a line that it may use.
type Route { report: Size, line: Str, edge: Size }

pub fn propose(office: Table, filing: Filing) -> Proposal {
  var network = Network()
  for _ in filing.reports { _ = network.add_node() }  // A report's node is its index.
  source = network.add_node()
  sink = network.add_node()

  var line_nodes = Map<Text, Size>(), routes = List<Route>()
  for line, amount in filing.declared {
    node = network.add_node()
    line_nodes[line] = node
    _ = network.add_edge(node, sink, amount.units)
  }

  for report, income in filing.reports {
    _ = network.add_edge(source, report, income.amount.units)
    for line in office.lines_for(income.category) {
      node = line_nodes.get(line) else continue  // Nothing was declared on it.

      // With no limit here, the cut can't separate a blocked report from any of its lines.
      routes.push(Route { report, line, edge: network.add_edge(report, node, Int.max_value()) })
    }
  }

  is_blocked = network.maximize(source, sink)

  var shares = List<Share>()
  for route in routes {
    amount = Amount.units(network.flow_on(route.edge))
    if amount > 0 {
      shares.push(Share { report: route.report, line: route.line, amount })
    }
  }

  Proposal { shares, blocked: competing_groups(office, filing, is_blocked[..filing.reports.size]) }
}

// Splits the blocked reports, so that unrelated shortfalls are shown apart.
fn competing_groups(office: Table, filing: Filing, is_blocked: [Bool]) -> List<List<Size>> {
  var blocked = List<Size>(), rivals = UnionFind(), first_user = Map<Text, Size>()
  for report, income in filing.reports {
    if not is_blocked[report] { continue }
    blocked.push(report)
    for line in office.lines_for(income.category) {
      _ = rivals.union(report, first_user.get_or_insert(line, report))
    }
  }

  labels = rivals.labels(filing.reports.size)
  blocked.group_by(report => labels[report]).values()
}
