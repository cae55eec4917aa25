// Money and percentages, and how people write them.

pub type Money = Decimal(2)  // Naira, so that one unit is a kobo.

// The bound on what staff can enter keeps a sum times a percentage within 64 bits.
pub const max_naira = 1_000_000_000
pub type Price = Money where 0 <= it <= 1_000_000_000
pub type Amount = Int where 1 <= it <= max_naira  // A withdrawal, in whole naira.

pub type FourPlaces = Decimal(4)
pub type Percent = FourPlaces where 0 <= it <= 100

pub fn show(money: Money) -> Text {
  sign = if money < 0 { "-" } else { "" }
  "{sign}₦{money.abs().text().with_commas()}"
}

// Shows a total that may be too large for a Money.
pub fn show_kobo(kobo: i128) -> Text {
  sign = if kobo < 0 { "-" } else { "" }
  "{sign}₦{(kobo.abs() / 100).text().with_commas()}.{Int(kobo.abs() % 100).zero_pad(2)}"
}

pub fn show_amount(naira: Int) -> Text { "₦{naira.with_commas()}" }

pub fn show_range(first: Int, last: Int) -> Text {
  if first == last { show_amount(first) } else { "{show_amount(first)} to {show_amount(last)}" }
}

// Commas have to be between thousands, so that 1,50 isn't read as 150, or 0,500 as 500.
fn without_commas(text: Str) -> Text? {
  (whole, fraction) = text.cut('.')
  digits = whole.replace(",", "")
  if not is_digits(digits) { return none }
  if whole != digits and (whole.starts_with("0") or whole != digits.with_commas()) { return none }
  places = fraction else return digits
  if is_digits(places) { "{digits}.{places}" } else { none }
}

fn is_digits(text: Str) -> Bool {
  not text.is_empty() and text.bytes.all(byte => byte.is_digit())
}

// Reads 1500, 1,500.50 or ₦1,500. A third decimal place is refused, so that 1.500 isn't ₦1.50.
pub fn read_price(text: Str) -> Price? {
  if text.cut('.').1 is some(kobo) and kobo.size > 2 { return none }
  Price.of(try Money.read(try without_commas(text.trim_prefix("₦"))))
}

pub fn read_amount(text: Str) -> Amount? {
  kobo = (try read_price(text)).units
  if kobo % 100 == 0 { Amount.of(kobo / 100) } else { none }
}

// Reads 7.5%.
pub fn read_percent(text: Str) -> Percent? {
  Percent.of(try FourPlaces.read(try without_commas(try text.strip_suffix("%"))))
}
