// The lemmas that carry what's known of a Fit's groups, whose reports are indexes, over to the
// groups that are shown, whose reports have ids. The findings use them with an allowance of 0.
import ../allowance { has_allowances }
import ../findings { PlacedReport }
import ../fit { Fit, is_sound }
import ../permitted { Table }
import ../placement { Filing }
import ../rules
import ../shortfall { Group, is_accurate }
import ../unexplained { UnexplainedGroup }

pub spec fn are_rows_of(filing: Filing, rows: [PlacedReport]) -> Bool {
  rows.size == filing.reports.size and rows.all_distinct(row => row.id) and every at, row in rows {
    row.category == filing.reports[at].category and row.effective == filing.reports[at].amount
  }
}

pub spec fn names_group(
  filing: Filing,
  allowance: Int,
  rows: [PlacedReport],
  group: Group,
  named: UnexplainedGroup,
) -> Bool {
  named.reports.size == group.reports.size
    and (every at, report in group.reports {
      report < rows.size and named.reports[at] == rows[report].id
    })
    and named.lines == group.lines
    and named.effective == group.reported
    and named.declared.units == group.lines.sum(line => filing.declared_on(line).units)
    and named.allowance.units == allowance * group.lines.size
    and named.unexplained.units == group.reported.units - group.declared.units
}

proof fn named_group_is_true(
  office: Table,
  filing: Filing,
  allowance: Int,
  eased: Filing,
  rows: [PlacedReport],
  group: Group,
  named: UnexplainedGroup,
) {
  require has_allowances(office, filing, allowance, eased)
  require are_rows_of(filing, rows), names_group(filing, allowance, rows, group, named)
  require is_accurate(office, eased, group), group.reported > group.declared
  claim rules.is_true_group(office, filing.declared, allowance, rows, named)

  prove named.declared.units == named.lines.sum(line => rules.cents_declared(filing.declared, line))

  // The group exceeds its lines, so none of them was stopped at the largest amount.
  prove every line in group.lines { eased.declared_on(line).units <= group.declared.units }

  prove group.declared.units == named.declared.units + named.allowance.units
}

// `best` is the fit of `eased`, which is `filing` with its allowances declared.
pub proof fn named_groups_are_true(
  office: Table,
  filing: Filing,
  allowance: Int,
  eased: Filing,
  rows: [PlacedReport],
  best: Fit,
  groups: [UnexplainedGroup],
) {
  require has_allowances(office, filing, allowance, eased), is_sound(office, eased, best)
  require are_rows_of(filing, rows), groups.size == best.shortfalls.size
  require every at, group in best.shortfalls {
    names_group(filing, allowance, rows, group, groups[at])
  }

  claim rules.are_true_groups(office, filing.declared, allowance, rows, groups, best.uncovered)

  prove every at, named in groups {
    rules.is_true_group(office, filing.declared, allowance, rows, named)
  } by {
    named_group_is_true(office, filing, allowance, eased, rows, best.shortfalls[at], named)
  }
}
