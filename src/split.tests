fn expect_cheapest(costs: [Money], parts: [Int]) {
  expect parts.size == costs.size
  for total, part in parts {
    every_pair = List.filled_by(total + 1, other => costs[other] + costs[total - other])
    expect costs[part] + costs[total - part] == every_pair.min()
  }
}

expect cheapest_parts([], 1) == []
expect cheapest_parts([5, 1, 9, 9], 1) == [0, 0, 1, 1]

type SmallStride = Int where 1 <= it <= 9

test "any stride finds what trying every pair finds" (kobo: List<i8>, stride: SmallStride) {
  costs = kobo.map(units => Money.units(units))
  expect_cheapest(costs, cheapest_parts(costs, stride))
}

test "the chosen stride is at least as good as the period of the rounding" {
  period = each(1, 2, 43, 430)
  costs = List.filled_by(20_000, at => Money.units(at * 151 / period))
  expect find_corners(costs, choose_stride(costs)).size <= period
}

expect choose_stride([]) == 1
