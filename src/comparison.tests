import ./schedule_text

pub fn comparing(current: Str, proposed: Str) -> Comparison {
  Comparison.of(schedule_text.read(current), schedule_text.read(proposed))
    else panic("the test's schedules share an amount")
}

fn covering(minimum: Int, limit: Int) -> Text {
  "minimum: {minimum}\nlimit: {limit}\nfee: 5\ncommission agent: 0"
}

test "one shared amount is enough to compare" {
  (minimum, limit, is_shared) = each((1, 9, false), (1, 10, true), (20, 30, true), (21, 30, false))
  current = schedule_text.read(covering(10, 20))
  proposed = schedule_text.read(covering(minimum, limit))
  expect (Comparison.of(current, proposed) is not none) == is_shared
}

test "each stretch that one schedule covers is put down to that one, lowest first" {
  expect comparing(covering(10, 20), covering(10, 20)).unshared() == []
  expect comparing(covering(10, 20), covering(15, 21)).unshared() == [
    Stretch { first: 10, last: 14, is_proposed: false },
    Stretch { first: 21, last: 21, is_proposed: true },
  ]

  expect comparing(covering(10, 20), covering(9, 10)).unshared() == [
    Stretch { first: 9, last: 9, is_proposed: true },
    Stretch { first: 11, last: 20, is_proposed: false },
  ]
}

test "a kobo is enough to be worse off, but only on the amounts that are compared" {
  prices = comparing(
    "minimum: 10\nlimit: 30\nfee: 5\ncommission agent: 2\ncommission supervisor: 1",
    """
      limit: 20
      fee
        up to 12: 5.01
        13 to 19: 5
        from 20: 4
      commission agent: 1.99
      commission supervisor: 1
      """,
  )

  expect prices.worse_for(:customer) == [Range { first: 10, last: 12, worst: 10, peak: 0.01 }]
  expect prices.worse_for(:company) == [Range { first: 20, last: 20, worst: 20, peak: 0.99 }]
  expect prices.worse_for(:agent) == [Range { first: 10, last: 20, worst: 10, peak: 0.01 }]
  expect prices.worse_for(:supervisor) == []
}

test "the worst amount is the one that got worse by most, and not the greatest loss" {
  prices = comparing(
    "limit: 9\nfee: 0\ncommission agent\nup to 3: 50\n4 to 6: 0\nfrom 7: 9",
    "limit: 9\nfee: 0\ncommission agent\nup to 3: 51\n4 to 6: 2\n7 to 7: 9\nfrom 8: 8",
  )

  expect prices.new_or_worse().losses(:company) == [Range { first: 1, last: 6, worst: 4, peak: 2 }]
}

test "a jump has to pass the tolerance, but may grow by less than that" {
  (current, proposed, growth) =
    each((1, 5, none), (5, 6, some(Money(1))), (7, 8, some(Money(1))), (-7, 7, none), (8, 7, none))

  stepping = "limit: 9\ncommission agent: 0\nfee\nup to 4: 10\nfrom 5: "
  found = comparing("{stepping}{10 + current}", "{stepping}{10 + proposed}").new_or_worse()
  expect found.jumps.first()?.peak == growth
}

test "the old figure for a split comes from the old minimum and limit" {
  terms = "fee: 5\ncommission agent: 2"
  found =
    comparing("minimum: 20\nlimit: 50\n{terms}", "minimum: 10\nlimit: 60\n{terms}").new_or_worse()
  expect found.agent_splits.ranges == [
    Range { first: 20, last: 39, worst: 20, peak: 2 },
    Range { first: 51, last: 60, worst: 51, peak: 2 },
  ]

  // Under the old prices, ₦1 + the rest earned as much extra as any split does now.
  current = "limit: 60\nfee: 5\ncommission agent\nup to 1: 2\nfrom 2: 0"
  expect comparing(current, "minimum: 10\nlimit: 60\n{terms}").new_or_worse().is_empty()
}

test "old amounts that no warning needs aren't searched" {
  terms = "limit: 1,000,000,000\nfee: 5\ncommission agent: 2"
  proposed = each("limit: 100\nfee: 5\ncommission agent: 2", "minimum: 999,999,900\n{terms}")
  expect comparing(terms, proposed).new_or_worse().is_empty()
}
