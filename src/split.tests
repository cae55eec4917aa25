fn expect_cheapest(costs: [Cost], parts: [Int]) {
  expect parts.size == costs.size
  for total, part in parts {
    every_pair = List.filled_by(total + 1, other => costs[other] + costs[total - other])
    expect costs[part] + costs[total - part] == every_pair.min()
  }
}

expect cheapest_parts([], 1) == []
expect cheapest_parts([5, 1, 9, 9], 1) == [0, 0, 1, 1]

type SmallStride = Int where 1 <= it <= 9

test "any stride finds what trying every pair finds" (kobo: List<i8>, stride: SmallStride) {
  costs = kobo.map(units => Cost(Money.units(units)))
  expect_cheapest(costs, cheapest_parts(costs, stride))
}

test "costs of any size find what trying every pair finds" (costs: List<Cost>) {
  expect_cheapest(costs, cheapest_parts(costs, 1))
}

test "no split is missed at the edge of a block" {
  size = each(block_size - 1, block_size, block_size + 1, 2 * block_size + 1)

  // Noise makes few corners an improvement, and a curve makes many.
  curve = each(0, 1)
  costs = List.filled_by(size, at => Cost(Money.units(at * at * 7919 % 1009 + curve * at * at)))
  expect_cheapest(costs, cheapest_parts(costs, 1))
}

test "the chosen stride is at least as good as the period of the rounding" {
  period = each(1, 2, 43, 430)
  costs = List.filled_by(20_000, at => Cost(Money.units(at * 151 / period)))
  expect find_corners(costs, choose_stride(costs)).size <= period
}

expect choose_stride([]) == 1
