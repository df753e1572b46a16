// Compares a whole audit, from the CSV files on, with a model that's written from SPEC.md. The
// model plays a year of events in order, and finds the shortfall by trying every set of lines.
import ../audit
import ../findings { Audit, ExcludedReport, Finding, Removal, ReplacedReport }
import ../money { Amount }
import ../samples { Files }

pub type Filer = Int where 0 <= it < 2
pub type Category = Int where 0 <= it < 3
pub type Cents = Int where 0 <= it <= 40
pub type LineSet = Int where 1 <= it < 16  // A bit for each of four lines.

pub data Payment { filer: Filer, category: Category, cents: Cents }

// A u8 picks one of the reports that count at the time.
pub type Event = report(Payment) | correct(u8, Payment) | report_again(u8, Payment) | exclude(u8)

// `is_documented` is whether a row of the duplicates file names the report.
pub data Entry { id: Text, payment: Payment, filed: Amount, is_documented: Bool = false }

// `entries` are the reports that count, with just the money that does. `replaced`, `removed` and
// `excluded` have the filer whose finding should list each.
pub data Year {
  entries: List<Entry> = [],
  replaced: List<(Filer, ReplacedReport)> = [],
  removed: List<(Filer, Removal)> = [],
  excluded: List<(Filer, ExcludedReport)> = [],
  report_rows: List<Text> = [],
  duplicate_rows: List<Text> = [],
}

fn dollars(cents: Int) -> Text { "{cents / 100}.{(cents % 100).zero_pad(2)}" }

fn Year.next_id(self) -> Text { "R{@report_rows.size}" }

fn Year.file(edit self, payment: Payment, repeated_cents: Int = 0, corrects: Str = "") {
  id = @next_id()
  amount = dollars(payment.cents + repeated_cents)
  @report_rows.push("{id},f{payment.filer},Acme,c{payment.category},{amount},{corrects}")
  @entries.push(Entry {
    id,
    payment,
    filed: Amount.units(payment.cents + repeated_cents),
    is_documented: repeated_cents > 0,
  })
}

fn Year.play(edit self, event: Event) {
  match event {
    :report(payment) => @file(payment)
    :correct(pick, payment) => {
      if @entries.is_empty() { return }
      at = Int(pick) % @entries.size
      if @entries[at].is_documented { return }
      original = @entries.remove(at)
      @replaced.push(
        (
          original.payment.filer,
          ReplacedReport {
            id: original.id,
            amount: Amount.units(original.payment.cents),
            corrected_by: @next_id(),
          },
        )
      )
      @file(payment, corrects: original.id)
    }
    :report_again(pick, payment) => {
      if @entries.is_empty() { return }
      at = Int(pick) % @entries.size
      first = @entries[at]
      repeated = min(first.payment.cents, Int(pick))
      if repeated == 0 { return }
      @entries[at].is_documented = true
      @duplicate_rows.push("{@next_id()},{first.id},{dollars(repeated)},letter")
      @removed.push(
        (
          first.payment.filer,
          Removal {
            report: @next_id(),
            amount: Amount.units(repeated),
            also_in: first.id,
            document: "letter",
          },
        )
      )
      @file(Payment { ..payment, filer: first.payment.filer }, repeated)
    }
    :exclude(pick) => {
      if @entries.is_empty() { return }
      at = Int(pick) % @entries.size
      if @keeps_a_payment(@entries[at].id) { return }
      entry = @entries.remove(at)
      report = ExcludedReport { id: entry.id, amount: entry.filed, reason: "letter {pick}" }
      @excluded.push((entry.payment.filer, report))
    }
  }
}

// Whether a report that counts has had a payment taken out, which stays in this one. Excluding it
// is then refused, which refusals.tests tries.
fn Year.keeps_a_payment(self, id: Str) -> Bool {
  @removed.any(((_, removal)) => {
    removal.also_in == id and @entries.any(entry => entry.id == removal.report)
  })
}

pub fn year_of(events: [Event]) -> Year {
  var year = Year {}
  for event in events { year.play(event) }
  year
}

fn has_line(set: Int, line: Int) -> Bool { ((set >> line) & 1) == 1 }

pub fn files_of(permits: [LineSet], declared: [[Cents; 4]], year: Year) -> Files {
  var table_rows = List<Text>(), return_rows = List<Text>()
  for line in 0..4 {
    for category, set in permits {
      if has_line(set, line) { table_rows.push("c{category},{line}") }
    }

    for filer, amounts in declared { return_rows.push("f{filer},{line},{dollars(amounts[line])}") }
  }

  Files {
    permitted: table_rows,
    returns: return_rows,
    reports: year.report_rows,
    duplicates: year.duplicate_rows,
    excluded: year.excluded.map(((_, one)) => "{one.id},{one.reason}"),
  }
}

// The most by which the reports that are confined to some set of lines exceed those lines.
fn least_uncovered(permits: [LineSet], declared: [Cents], entries: [Entry]) -> Int {
  var worst = 0
  for set in 0..16 {
    confined = entries.filter(entry => (permits[entry.payment.category] & ~set) == 0)
    var excess = confined.sum(entry => Int(entry.payment.cents))
    for line, cents in declared {
      if has_line(set, line) { excess -= cents }
    }

    worst = max(worst, excess)
  }

  worst
}

fn check_finding(finding: Finding, permits: [LineSet], declared: [Cents], entries: [Entry]) {
  expect finding.totals.uncovered.units == least_uncovered(permits, declared, entries)
  expect finding.totals.effective.units == entries.sum(entry => Int(entry.payment.cents))
  expect finding.totals.placed + finding.totals.uncovered == finding.totals.effective
  expect finding.shortfalls.sum(group => group.excess) == finding.totals.uncovered

  var absorbed = [0; 4]
  expect finding.reports.size == entries.size
  for entry in entries {
    report = finding.reports.first_where(report => report.id == entry.id) else panic("it stands")
    expect report.effective.units == entry.payment.cents
    expect report.payer == "Acme" and report.category == "c{entry.payment.category}"
    expect report.placed.sum(portion => portion.amount) + report.uncovered == report.effective
    for portion in report.placed {
      line = portion.line.to_int() else panic("lines are named by number")
      expect has_line(permits[entry.payment.category], line)
      absorbed[line] += portion.amount.units
    }
  }

  for line, cents in declared {
    expect absorbed[line] <= cents and finding.lines[line].absorbed.units == absorbed[line]
  }

  for group in finding.shortfalls {
    members = entries.filter(entry => group.reports.has(entry.id))
    lines = [0, 1, 2, 3].filter(
      line => members.any(entry => has_line(permits[entry.payment.category], line))
    )
    expect group.lines.sorted() == lines.map(line => "{line}")
    expect group.effective.units == members.sum(entry => Int(entry.payment.cents))
    expect group.declared.units == lines.sum(line => Int(declared[line]))
    expect group.excess > 0 and group.excess == group.effective - group.declared
  }
}

pub fn check_audit(outcome: Audit, permits: [LineSet], declared: [[Cents; 4]], year: Year) {
  expect outcome.returns.map(finding => finding.id) == ["f0", "f1"]
  for filer, finding in outcome.returns {
    entries = year.entries.filter(entry => entry.payment.filer == filer)
    check_finding(finding, permits, declared[filer], entries)
    expect finding.replaced.sorted_by(report => report.id[..])
      == items_of(filer, year.replaced).sorted_by(report => report.id[..])
    expect finding.removed.sorted_by(removal => removal.report[..])
      == items_of(filer, year.removed).sorted_by(removal => removal.report[..])
    expect finding.excluded == items_of(filer, year.excluded)
  }
}

fn items_of<T: Copy>(filer: Int, items: [(Filer, T)]) -> List<T> {
  items.filter(item => item.0 == filer).map(item => item.1)
}

test "an audit matches the model, whichever way round the rows are" (
  permits: [LineSet; 3],
  declared: [[Cents; 4]; 2],
  events: List<Event>,
  is_reversed: Bool,
) {
  var year = year_of(events)
  if is_reversed {
    year.report_rows.reverse()
    year.duplicate_rows.reverse()
    year.excluded.reverse()
  }

  check_audit(audit.audit(files_of(permits, declared, year).batch()), permits, declared, year)
}

test "a return's finding is the same without the other return's exclusions" (
  permits: [LineSet; 3],
  declared: [[Cents; 4]; 2],
  events: List<Event>,
  filer: Filer,
) {
  var year = year_of(events)
  with_all = audit.audit(files_of(permits, declared, year).batch())
  year.excluded.retain(item => item.0 == filer)
  with_own = audit.audit(files_of(permits, declared, year).batch())
  expect with_all.returns[filer] == with_own.returns[filer]
}
