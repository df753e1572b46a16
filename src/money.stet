// Exact amounts of money, and how they're read and shown.

pub type Money = Decimal(2)

// What a payer reported or a filer declared.
pub type Amount = Money where it >= 0

pub const largest = Amount.units(Int.max_value())

// Reads an amount such as 1200 or 1200.50. An exponent is refused, since 1.23457E+11 is what a
// spreadsheet leaves after it has dropped digits. So are three places, since 12.000 may mean twelve
// thousand.
pub fn parse(text: Str) -> Amount? {
  if not text.bytes.all(byte => byte.is_digit() or byte == '.') { return none }
  (_, places) = text.cut('.')
  if places?.size == 3 { return none }
  Amount.of(try Money.read(text))
}

pub fn show(amount: Money) -> Text { amount.text().with_commas() }

test "an amount is read to the cent" {
  expect parse("1200") == 1200.00 and parse("0.5") == 0.50 and parse("0") == 0.00
  expect parse("1200.5000") == 1200.50  // A database may export four places.
  expect parse("92233720368547758.07")?.units == Int.max_value()
}

test "an amount is never rounded or guessed at" {
  text = each("", ".", "-1", "+1", "1.005", "1,200", "1.2.3", "1e3", "$5", "92233720368547758.08")
  expect parse(text) is none
}

expect show(1234567.5) == "1,234,567.50"

test "any amount is read back as it's shown, with a comma for each three digits" (amount: Amount) {
  (dollars, cents) = (amount.units / 100, amount.units % 100)
  expect parse("{dollars}.{cents.zero_pad(2)}") == amount
  expect show(amount) == "{dollars.with_commas()}.{cents.zero_pad(2)}"
}

test "however an amount's thousands are marked, it isn't read as another amount" (
  thousands: u32,
  rest: u16,
) {
  dollars = Int(thousands) * 1000 + rest % 1000
  round_dollars = dollars - dollars % each(1, 10, 1000)
  (separator, point) = each((",", "."), (".", ","), (" ", ","), ("'", "."))
  text = round_dollars.with_commas().replace(",", separator) + each("", "{point}00")
  if parse(text) is some(amount) { expect amount.units == round_dollars * 100 }
}
