fn complaint(contents: [u8]) -> Text {
  _ = read(contents) catch e { return e.message }
  "accepted"
}

expect read("") == []
expect read("# nothing yet\n\n \t\n") == []

test "amounts are written as in a schedule, and may repeat in any order" {
  text = "# Monday\n10,000\n5000\n\n\t₦10,000  # again\n7,001.00\n1\n1,000,000,000"
  saved = each(text, "\u{feff}" + text.replace("\n", "\r\n") + "\r\n")
  expect read(saved) == [10_000, 5000, 10_000, 7001, 1, 1_000_000_000]
}

test "the first line of any other kind is refused by its number" {
  line = each("250.50", "0", "-5", "1,000,000,001", "1.500", "1,50", "5 6", "5,", "limit: 5", "abc")
  expect complaint("# Monday\n500\n\n{line}\nworse\n")
    == "line 4: \"{line}\" isn't a whole number of naira from 1 to 1,000,000,000"
}

test "a line that isn't UTF-8 is refused in its turn, even in a comment" {
  latin: [u8; 1] = [0xe9]
  expect complaint(concat(["5\n6 # caf", latin, "\nabc"])) == "line 2: this isn't UTF-8 text"
  expect complaint(concat(["abc\n", latin])).starts_with("line 1: ")
}

test "a comment can't hide a withdrawal that an editor shows on the next line" {
  ending = each("\r", "\u{b}", "\u{c}", "\u{85}", "\u{2028}", "\u{2029}")
  expect complaint("5\n{each("6", "# Monday")}{ending}700\n")
    == "line 2: this holds an unusual line break: save the file with LF or CR LF line endings"
}

test "every withdrawal that's written is read back once" (amounts: List<Amount>) {
  ending = each("\n", "\r\n", " # 5\n\n")
  expect read(amounts.map(amount => money.show_amount(amount)).join(ending)) == amounts
}

test "no key that's typed for ₦ makes a withdrawal vanish" (amount: Amount) {
  indent = each("", " ")
  figure = each("{amount}", amount.with_commas(), "１５００")
  for code in 0..128 {
    amounts = read("{indent}{Char(u8(code))}{figure}") catch _ { continue }
    expect amounts.size == 1
  }
}
