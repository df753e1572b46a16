// Reads each of the office's CSV files into its records.
import ./permitted { Table }
import ./records { Duplicate, Duplicates, Exclusion, Report, Reports, Returns, is_keyed_by_id }
import ./sheet { Sheet, Spellings }

pub fn read_table(text: Str) -> Table {
  var office = Table(), sheet = Sheet(:permitted, text)
  category = sheet.column("category")
  line = sheet.column("line")
  var categories: Spellings = Map(), lines: Spellings = Map()

  while sheet.next() {
    sheet.check_spelling(category, edit categories)
    sheet.check_spelling(line, edit lines)
    office.permit(sheet.name(category), sheet.name(line))
  }

  office
}

pub fn read_returns(text: Str) -> Returns {
  var returns: Returns = Map(), sheet = Sheet(:returns, text)
  return_id = sheet.column("return")
  line = sheet.column("line")
  amount = sheet.column("amount")
  var ids: Spellings = Map()

  while sheet.next() {
    id = sheet.name(return_id)
    line_name = sheet.name(line)
    edit declared = returns.get_or_insert(id, Map())
    if declared.is_empty() { sheet.check_spelling(return_id, edit ids) }
    if declared.has(line_name) {
      fail sheet.refusal("return {id} already has the line {line_name}")
    }

    declared[line_name] = sheet.amount(amount)
  }

  returns
}

// The column `corrects` is required, since a misspelled one would make corrections count twice.
pub fn read_reports(text: Str) -> Reports {
  claim if succeeds { is_keyed_by_id(result) }

  var reports: Reports = Map(), sheet = Sheet(:reports, text)
  report = sheet.column("report")
  return_id = sheet.column("return")
  payer = sheet.column("payer")
  category = sheet.column("category")
  amount = sheet.column("amount")
  corrects = sheet.column("corrects")

  while sheet.next() {
    id = sheet.name(report)
    if reports.has(id) { fail sheet.refusal("there's already a report {id}") }
    reports[id] = Report {
      row: sheet.row(),
      id,
      return_id: sheet.name(return_id),
      payer: sheet.name(payer),
      category: sheet.name(category),
      amount: sheet.amount(amount),
      corrects: sheet.optional_name(corrects),
    }
  }

  reports
}

pub fn read_duplicates(text: Str) -> Duplicates {
  var rows = List<Duplicate>(), sheet = Sheet(:duplicates, text)
  report = sheet.column("report")
  also_in = sheet.column("also_in")
  amount = sheet.column("amount")
  document = sheet.column("document")
  named = sheet.optional_column("payment")
  payment = named else document

  while sheet.next() {
    rows.push(Duplicate {
      row: sheet.row(),
      report: sheet.name(report),
      also_in: sheet.name(also_in),
      amount: sheet.amount(amount),
      document: sheet.name(document),
      payment: sheet.name(payment),
    })
  }

  Duplicates { names_payments: named is not none, rows }
}

pub fn read_exclusions(text: Str) -> List<Exclusion> {
  var exclusions = List<Exclusion>(), sheet = Sheet(:excluded, text)
  report = sheet.column("report")
  reason = sheet.column("reason")
  amount = sheet.optional_column("amount")
  return_id = sheet.optional_column("return")

  while sheet.next() {
    exclusions.push(Exclusion {
      row: sheet.row(),
      report: sheet.name(report),
      reason: sheet.name(reason),
      amount: sheet.optional_amount(amount),
      return_id: sheet.optional_name(return_id),
    })
  }

  exclusions
}
