import ./audit { two_bands }
import ./schedule_text

test "a split that costs more gains nothing, and the search stops where it's told to" {
  prices = schedule_text.read(two_bands)
  amounts = [1, 5000, 5001, 6000, 6001]
  best = BestSplits(prices, :customer, 6000)
  expect amounts.map(amount => best.best_gain_at(amount)) == [0, 0, 50, 50, 0]
  expect BestSplits(prices, :customer, 0).beyond(0) == []
  expect BestSplits(prices, :agent, 30_000).best_gain_at(20_001) == 0
}
