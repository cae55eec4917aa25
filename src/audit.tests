import ./schedule_text

test "each party's losses are found, at both ends of the amounts too" {
  prices = schedule_text.read("""
    minimum: 10
    limit: 1,000
    fee: 10% of amount
    cost switch: 2
    cost cash paid by agent: 1% of amount
    commission supervisor: 20% of fee
    commission agent paid by supervisor: 9
    """)

  found = examine(prices)
  expect found.losses(:company) == [Range { first: 10, last: 24, worst: 10, harm: 1.20 }]
  expect found.losses(:agent) == [Range { first: 901, last: 1000, worst: 1000, harm: 1 }]
  expect found.losses(:supervisor) == [Range { first: 10, last: 449, worst: 10, harm: 8.80 }]
}

test "breaking even isn't a loss" {
  expect examine(schedule_text.read("limit: 9\nfee: 5\ncommission agent: 5")).is_empty()
}
