fn ranges_of(figures: [Money], tolerance: Money) -> List<Range> {
  find(10, 9 + figures.size, tolerance, amount => figures[amount - 10])
}

expect ranges_of([], 0) == []
expect ranges_of([0, -1, 0], 0) == []

test "neighbors are joined, and the lowest of the worst amounts is the example" {
  expect ranges_of([2, 5, 5, 3, 1, 1.01], 1) == [
    Range { first: 10, last: 13, worst: 11, peak: 5 },
    Range { first: 15, last: 15, worst: 15, peak: 1.01 },
  ]
}

expect count_amounts([]) == 0
expect count_amounts(ranges_of([2, 5, 0, 3], 0)) == 3

test "the worst few stay in order, and the lower of two that tie is kept" {
  found = ranges_of([2, 0, 1, 0, 2, 0, 3], 0)
  expect worst_few(found, 2).map(range => range.first) == [10, 16]
  expect worst_few(found, 3).map(range => range.first) == [10, 14, 16]
  expect worst_few(found, each(4, 5)) == found
}
