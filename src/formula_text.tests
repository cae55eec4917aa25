fn complaint(text: Str) -> Text {
  _ = read(text, [:amount, :fee]) catch e { return e.message }
  "accepted"
}

expect read("1,000", []) == Formula { flat: 1000 }

expect read("10 + 1.5% of amount, round up to 5, min 50, cap 1,500", Base.all)
  == Formula { flat: 10, rate: 1.5, rounding: :up, step: 5, minimum: 50, cap: 1500 }

expect read("40% of fee after tax+₦2, cap 9, round down to 0.50", Base.all)
  == Formula { flat: 2, rate: 40, base: :fee_after_tax, rounding: :down, step: 0.50, cap: 9 }

expect read("7.5% included in fee, round to nearest 1", Base.all)
  == Formula { rate: 7.5, base: :included_in_fee, step: 1 }

test "a percentage has to say what it's taken of" {
  expect complaint(each("1%", "1% of net fee", "1% of amount cap 5"))
    == `here, 1% has to be followed by "of amount" or "of fee"`
}

expect complaint("1 + 2") == "the flat part is given twice"
expect complaint("1% of fee + 2% of amount") == "the percentage is given twice"
expect complaint("1, cap 2, cap 3") == "the cap is given twice"
expect complaint("1, round up to 1, round down to 1") == "the rounding is given twice"
expect complaint("1, min 3, cap 2") == "the min is above the cap"
expect complaint("1, round up to 0") == "can't round to a multiple of 0"
expect complaint("1, 000").starts_with(`"000" isn't one of: min N`)
expect complaint("1, max 5").starts_with(`"max 5" isn't one of: min N`)
expect complaint("-5").starts_with(`"-5" isn't a sum`)
expect complaint("5 +").starts_with(`"" isn't a sum`)
expect complaint("150% of fee").starts_with(`"150%" isn't a percentage`)
