expect show(1234.5) == "₦1,234.50"
expect show(-0.05) == "-₦0.05"
expect show_amount(20_000) == "₦20,000"
expect show_kobo(-100_000_000_000_000_000_005) == "-₦1,000,000,000,000,000,000.05"

test "a total is shown like any other sum" (kobo: i32) {
  expect show_kobo(kobo) == show(Money.units(kobo))
}

expect read_price("₦1,500.5") == 1500.50
expect read_amount("5,000.00") == 5000
expect read_percent("7.5%") == 7.5

test "a price that could be a slip is refused" {
  text = each("", "1,50", "15,00,000", ",100", "1.", ".5", "1.005", "-1", "+1", "1e3", "1.2,3")
  expect read_price(text) is none
}

test "a comma after a leading zero is a mistyped decimal point, and doesn't mark thousands" {
  expect read_price(each("0,500", "00,500", "01,500")) is none
  expect read_percent("0,075%") is none
}

test "a point before three digits is a mistyped comma, and doesn't mark kobo" {
  expect read_price(each("1.500", "₦1.000")) is none
  expect read_amount("100.000") is none
}

test "each kind of number is refused outside its range" {
  expect read_price("1,000,000,000") is not none
  expect read_price(each("1,000,000,000.01", "99999999999999999999")) is none
  expect read_amount(each("0", "10.50")) is none
  expect read_percent(each("100.0001%", "0.00001%", "5")) is none
}

test "what is shown reads back" (price: Price, amount: Amount) {
  expect read_price(show(price)) == price
  expect read_amount(show_amount(amount)) == amount
}

test "mixing up a comma and a point never gives another sum" (price: Price, amount: Amount) {
  text = if each(true, false) { show(price) } else { show_amount(amount) }
  for at, byte in text.bytes {
    if byte is not ',' | '.' { continue }
    slip = read_price("{text[..at]}{if byte == ',' { "." } else { "," }}{text[at + 1..]}")
    expect slip is none or slip == read_price(text)
  }
}
