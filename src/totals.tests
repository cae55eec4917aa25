test "a withdrawal that just one schedule covers enters neither total" {
  prices = comparison.comparing(
    "minimum: 10\nlimit: 30\nfee: 10% of amount\ncommission agent: 1",
    "limit: 20\nfee: 5% of amount\ncommission agent: 1",
  )

  found = add_up(prices, [20, 9, 10, 21, 10, 31])
  expect found.counted == 3 and found.left_out == 3
  expect found.current.total.change_to(found.proposed.total) == Equation(margin: -200)
  expect found.current.total.fee == 400 and found.proposed.total.fee == 200

  // The company breaks even on ₦10 under the old prices, and on ₦20 under the new.
  expect found.current == Tally { total: Equation(agent: 300, margin: 100), at_a_loss: 0 }
  expect found.proposed == Tally { total: Equation(agent: 300, margin: -100), at_a_loss: 2 }
}
