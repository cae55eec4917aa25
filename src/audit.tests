import ./schedule_text

test "each party's losses are found, at both ends of the amounts too" {
  prices = schedule_text.read("""
    minimum: 10
    limit: 1,000
    fee: 10% of amount
    cost switch: 2
    cost cash paid by agent: 1% of amount
    commission supervisor: 20% of fee
    commission agent paid by supervisor: 9
    """)

  found = examine(prices)
  expect found.losses(:company) == [Range { first: 10, last: 24, worst: 10, peak: 1.20 }]
  expect found.losses(:agent) == [Range { first: 901, last: 1000, worst: 1000, peak: 1 }]
  expect found.losses(:supervisor) == [Range { first: 10, last: 449, worst: 10, peak: 8.80 }]
}

test "breaking even isn't a loss" {
  prices = schedule_text.read("limit: 9\nfee: 1% of amount\ncommission agent: 100% of fee")
  expect examine(prices).is_empty()
}

fn jumps_in(lines: Str, jump: Price = 1) -> List<(Int, Money)> {
  found = examine(schedule_text.read("minimum: 10\nlimit: 100\n{lines}"), Tolerances { jump })
  found.jumps.map(range => (range.worst, range.peak))
}

test "the fee can jump up or down, and has to pass the tolerance" {
  lines = "commission agent: 0\nfee\nup to 10: 5\n11 to 49: 9\n50 to 99: 10\nfrom 100: 7"
  expect jumps_in(lines) == [(11, 4), (100, 3)]
  expect jumps_in(lines, 0.99) == [(11, 4), (50, 1), (100, 3)]
  expect jumps_in(lines, 4) == []
}

test "what a party keeps can jump while the fee stays the same" {
  payer = each(Party.all).name
  lines = "fee: 9\ncommission agent: 3\ncost levy paid by {payer}\nup to 59: 0\nfrom 60: 2"
  expect jumps_in(lines) == [(60, 2)]
}

pub const two_bands = """
  limit: 20,000
  fee
    up to 5,000: 100
    from 5,001: 250
  commission agent: 1% of amount, cap 150
  """

test "a customer gains where both parts fit in the cheaper band" {
  splits = examine(schedule_text.read(two_bands)).customer_splits
  expect splits.ranges == [Range { first: 5001, last: 10_000, worst: 5001, peak: 50 }]
  expect splits.parts.of(10_000) == 5000
}

test "an agent gains by getting round the cap, if that's more than the tolerance" {
  prices = schedule_text.read(two_bands)
  expect examine(prices).agent_splits.ranges
    == [Range { first: 15_001, last: 20_000, worst: 20_000, peak: 50 }]

  found = examine(prices, Tolerances { gain: 49.99 })
  expect found.agent_splits.ranges
    == [Range { first: 20_000, last: 20_000, worst: 20_000, peak: 50 }]
  expect examine(prices, Tolerances { gain: 50 }).customer_splits.ranges == []
}

test "neither part may be below the minimum" {
  expect examine(schedule_text.read("minimum: 5,000\n{two_bands}")).customer_splits.ranges
    == [Range { first: 10_000, last: 10_000, worst: 10_000, peak: 50 }]
  found = examine(schedule_text.read("minimum: {each(10_001, 20_000)}\n{two_bands}"))
  expect found.customer_splits.ranges == [] and found.agent_splits.ranges == []
}

test "a loss or a jump has no size where the schedule doesn't price it" {
  prices = schedule_text.read("minimum: 10\nlimit: 20\nfee: 10% of amount\ncommission agent: 3")
  amounts = [9, 10, 20, 21]
  expect amounts.map(amount => loss_at(prices, :company, amount)) == [0, 2, 1, 0]
  expect amounts.map(amount => loss_at(prices, :agent, amount)) == [0, 0, 0, 0]
  expect amounts.map(amount => jump_at(prices, amount)) == [0, 0, 0.10, 0]
}
