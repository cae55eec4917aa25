test "an average is the nearest kobo, and a half goes away from zero" {
  expect average(Equation(10, 11, 30, 0, 9), 3) == Equation(3, 4, 10, 0, 3)
  expect average(Equation(0, 5, 4, 0, -5), 2) == Equation(0, 3, 2, 0, -3)
  expect average(Equation(0, 0, 0, 0, 1), 2) == Equation(0, 0, 0, 0, 1)
  expect average(Equation(0, 1, 0, 0, -1), 3) == Equation()
}

test "where the nearest parts miss the fee, the closest to rounding the other way does" {
  // 1.4 + 1.3 + 1.3 is 4, and 1.6 + 1.7 + 1.7 is 5.
  expect average(Equation(14, 13, 0, 0, 13), 10) == Equation(2, 1, 0, 0, 1)
  expect average(Equation(17, 0, 16, 0, 17), 10) == Equation(2, 0, 1, 0, 2)

  // 5.7 - 1.4 - 1.3 is 3.
  expect average(Equation(0, 57, -14, 0, -13), 10) == Equation(0, 6, -2, 0, -1)
}

test "of parts that tie, the later gives way, but never one that's exact" {
  expect average(Equation(0, 50, 0, 0, 50), 3) == Equation(0, 17, 0, 0, 16)
  expect average(Equation(1, 1, 0, 0, 4), 2) == Equation(1, 0, 0, 0, 2)
}

test "two kobo that are missing or over go to two parts" {
  expect average(Equation(14, 14, 14, 14, 14), 10) == Equation(1, 1, 1, 2, 2)
  expect average(Equation(1, 1, 1, 1, 1), 2) == Equation(1, 1, 1, 0, 0)
}

test "totals beyond 64 bits are averaged to the kobo" {
  count = 3_000_000_000_000
  large = i128(count) * 9_000_000_000_000_000_000
  expect average(Equation(0, large + count / 2, count / 2, 0, -large), count)
    == Equation(0, 9_000_000_000_000_000_001, 0, 0, -9_000_000_000_000_000_000)
}

type Count = Int where it >= 1

test "any average adds up, and is less than a kobo from the exact one" (
  parts: [Int; 5],
  count: Count,
) {
  total = Equation(parts[0], parts[1], parts[2], parts[3], parts[4])
  shown = average(total, count)
  expect shown.fee == shown.tax + shown.costs + shown.agent + shown.supervisor + shown.margin

  figures = [shown.tax, shown.costs, shown.agent, shown.supervisor, shown.margin]
  for at, figure in figures { expect (figure * count - parts[at]).abs() < count }
  expect 2 * (shown.fee * count - total.fee).abs() <= count
}
