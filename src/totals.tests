import ./schedule_text

fn totals_of(current: Str, proposed: Str, amounts: [Amount]) -> Totals {
  prices = Comparison.of(schedule_text.read(current), schedule_text.read(proposed))
    else panic("the test's schedules share an amount")
  add_up(prices, amounts)
}

test "a withdrawal that just one schedule covers enters neither total" {
  found = totals_of(
    "minimum: 10\nlimit: 30\nfee: 10% of amount\ncommission agent: 1",
    "limit: 20\nfee: 5% of amount\ncommission agent: 1",
    [20, 9, 10, 21, 10, 31],
  )

  expect found.counted == 3 and found.left_out == 3
  expect found.current.total.change_to(found.proposed.total) == Equation { fee: -200, margin: -200 }

  // The company breaks even on ₦10 under the old prices, and on ₦20 under the new.
  expect found.current
    == Tally { total: Equation { fee: 400, agent: 300, margin: 100 }, at_a_loss: 0 }
  expect found.proposed
    == Tally { total: Equation { fee: 200, agent: 300, margin: -100 }, at_a_loss: 2 }
}

// The fee is the sum of its parts.
fn equation_of(tax: i128, costs: i128, agent: i128, supervisor: i128, margin: i128) -> Equation {
  Equation { fee: tax + costs + agent + supervisor + margin, tax, costs, agent, supervisor, margin }
}

test "an average is the nearest kobo, and a half goes away from zero" {
  expect equation_of(10, 11, 30, 0, 9).average(3) == equation_of(3, 4, 10, 0, 3)
  expect equation_of(0, 5, 4, 0, -5).average(2) == equation_of(0, 3, 2, 0, -3)
  expect equation_of(0, 0, 0, 0, 1).average(2) == equation_of(0, 0, 0, 0, 1)
  expect equation_of(0, 1, 0, 0, -1).average(3) == Equation {}
}

test "where the nearest parts miss the fee, the closest to rounding the other way does" {
  // 1.4 + 1.3 + 1.3 is 4, and 1.6 + 1.7 + 1.7 is 5.
  expect equation_of(14, 13, 0, 0, 13).average(10) == equation_of(2, 1, 0, 0, 1)
  expect equation_of(17, 0, 16, 0, 17).average(10) == equation_of(2, 0, 1, 0, 2)

  // 5.7 - 1.4 - 1.3 is 3.
  expect equation_of(0, 57, -14, 0, -13).average(10) == equation_of(0, 6, -2, 0, -1)
}

test "of parts that tie, the later gives way, but never one that's exact" {
  expect equation_of(0, 50, 0, 0, 50).average(3) == equation_of(0, 17, 0, 0, 16)
  expect equation_of(1, 1, 0, 0, 4).average(2) == equation_of(1, 0, 0, 0, 2)
}

test "two kobo that are missing or over go to two parts" {
  expect equation_of(14, 14, 14, 14, 14).average(10) == equation_of(1, 1, 1, 2, 2)
  expect equation_of(1, 1, 1, 1, 1).average(2) == equation_of(1, 1, 1, 0, 0)
}

test "totals beyond 64 bits are averaged to the kobo" {
  count = 3_000_000_000_000
  large = i128(count) * 9_000_000_000_000_000_000
  expect equation_of(0, large + count / 2, count / 2, 0, -large).average(count)
    == equation_of(0, 9_000_000_000_000_000_001, 0, 0, -9_000_000_000_000_000_000)
}

type Count = Int where it >= 1

test "any average adds up, and is less than a kobo from the exact one" (
  parts: [Int; 5],
  count: Count,
) {
  total = equation_of(parts[0], parts[1], parts[2], parts[3], parts[4])
  shown = total.average(count)
  expect shown == equation_of(shown.tax, shown.costs, shown.agent, shown.supervisor, shown.margin)

  figures = [shown.tax, shown.costs, shown.agent, shown.supervisor, shown.margin]
  for at, figure in figures { expect (figure * count - parts[at]).abs() < count }
  expect 2 * (shown.fee * count - total.fee).abs() <= count
}
