expect Formula { flat: 100 }.apply(5000) == 100
expect Formula { flat: 10, rate: 1.5 }.apply(1001) == 25.02  // 25.015, and a half goes up.
expect Formula { rate: 7.5, base: :included_in_fee }.apply(107.50, included: 7.5) == 7.50
expect Formula { rate: 7.5, base: :included_in_fee }.apply(100, included: 7.5) == 6.98
expect Formula { rate: 7.5, base: :included_in_fee }.apply(100, included: 12.5) == 6.67
expect Formula { flat: 5, rate: 40 }.apply(-20) == 5

test "₦100 for each ₦5,000 or part of it" {
  formula = Formula { rate: 2, rounding: :up, step: 100 }
  expect [formula.apply(1), formula.apply(5000), formula.apply(5001)] == [100, 100, 200]
}

test "the flat part and the percentage are rounded together, and only once" {
  expect Formula { flat: 0.60, rate: 1, rounding: :down, step: 1 }.apply(60) == 1
  expect Formula { rate: 0.4951, step: 1 }.apply(100) == 0  // By way of 0.50, it would be 1.
}

test "rounding doesn't take a charge past its cap or its minimum" {
  expect Formula { rate: 1, rounding: :up, step: 50, cap: 120 }.apply(11_000) == 120
  expect Formula { rate: 1, rounding: :down, step: 50, minimum: 20 }.apply(3000) == 20
}

test "the largest figures fit" {
  formula = Formula {
    flat: 1_000_000_000,
    rate: 100,
    base: each(Base.all),
    rounding: each(Rounding.all),
    step: 1_000_000_000,
  }

  expect formula.apply(6_000_000_000, included: 100)
    == if formula.base is :included_in_fee { 4_000_000_000 } else { 7_000_000_000 }
}

test "the largest figures fit beside a thousand included taxes" {
  (step, sum): (Step, Money) = each((0.01, 1_000_999_001), (1_000_000_000, 1_000_000_000))
  formula = Formula { flat: 1_000_000_000, rate: 100, base: :included_in_fee, step }
  expect formula.apply(1_000_000_000, included: 100_000) == sum
}

test "a percentage agrees with std's decimals" (base: Price, rate: Percent, rounding: Rounding) {
  mode: Round = match rounding {
    :up => :ceiling
    :down => :floor
    :nearest => :half_up
  }

  expect Formula { rate, rounding }.apply(base).units
    == base.units.mul_div(rate.units, 1_000_000, mode)
}
