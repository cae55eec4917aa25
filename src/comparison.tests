import ./schedule_text

fn comparing(current: Str, proposed: Str) -> Comparison {
  Comparison.of(schedule_text.read(current), schedule_text.read(proposed))
    else panic("the test's schedules share an amount")
}

fn covering(minimum: Int, limit: Int) -> Text {
  "minimum: {minimum}\nlimit: {limit}\nfee: 5\ncommission agent: 0"
}

test "one shared amount is enough to compare" {
  (minimum, limit, is_shared) = each((1, 9, false), (1, 10, true), (20, 30, true), (21, 30, false))
  current = schedule_text.read(covering(10, 20))
  proposed = schedule_text.read(covering(minimum, limit))
  expect (Comparison.of(current, proposed) is not none) == is_shared
}

test "each stretch that one schedule covers is put down to that one, lowest first" {
  expect comparing(covering(10, 20), covering(10, 20)).unshared() == []
  expect comparing(covering(10, 20), covering(15, 21)).unshared() == [
    Stretch { first: 10, last: 14, is_proposed: false },
    Stretch { first: 21, last: 21, is_proposed: true },
  ]

  expect comparing(covering(10, 20), covering(9, 10)).unshared() == [
    Stretch { first: 9, last: 9, is_proposed: true },
    Stretch { first: 11, last: 20, is_proposed: false },
  ]
}

test "a kobo is enough to be worse off, but only on the amounts that are compared" {
  prices = comparing(
    "minimum: 10\nlimit: 30\nfee: 5\ncommission agent: 2\ncommission supervisor: 1",
    """
      limit: 20
      fee
        up to 12: 5.01
        13 to 19: 5
        from 20: 4
      commission agent: 1.99
      commission supervisor: 1
      """,
  )

  expect prices.worse_for(:customer) == [Range { first: 10, last: 12, worst: 10, harm: 0.01 }]
  expect prices.worse_for(:company) == [Range { first: 20, last: 20, worst: 20, harm: 0.99 }]
  expect prices.worse_for(:agent) == [Range { first: 10, last: 20, worst: 10, harm: 0.01 }]
  expect prices.worse_for(:supervisor) == []
}
