// The best way to make each withdrawal into two, for the customer or for the agent.
import ./findings { Splits, Splitter }
import ./meaning { gain, size_of }
import ./money { Money, Price }
import ./ranges { Range }
import ./schedule { Breakdown, Schedule }
import ./split { Cost }

// Both lists count up from the minimum, so `parts` begins with the split of twice the minimum.
pub type BestSplits { minimum: Int, costs: List<Cost>, parts: List<Int> }

// Whether this has the cost and the cheapest split of each covered amount, up to `last`.
pub spec fn BestSplits.is_for(self, prices: Schedule, splitter: Splitter, last: Int) -> Bool {
  @minimum == prices.minimum
    and @costs.size == max(min(last, prices.limit) - prices.minimum + 1, 0)
    and @parts.size == @costs.size
    and (every at in 0..@costs.size {
      @costs[at].units == match splitter {
        :customer => prices.fee_on(@minimum + at)
        :agent => -prices.kept_on(@minimum + at, :agent)
      }
    })
    and every total in 0..@costs.size { split.is_cheapest(@costs, total, @parts[total]) }
}

// Searches for the best split of each amount that the schedule covers, up to `last`.
// Without `inline`, checking a simple schedule takes about a fifth longer.
pub inline fn BestSplits.new(prices: Schedule, splitter: Splitter, last: Int) -> BestSplits {
  claim result.is_for(prices, splitter, last)

  count = max(min(last, prices.limit) - prices.minimum + 1, 0)
  costs = List.filled_by(count, at => Cost(cost_to(splitter, prices.price(prices.minimum + at))))
  parts = split.cheapest_parts(costs, split.choose_stride(costs))
  BestSplits { minimum: prices.minimum, costs, parts }
}

// It's zero if no split gains anything, or the search didn't cover the amount.
pub fn BestSplits.gain_at(self, amount: Int) -> Money {
  claim every prices: Schedule, splitter: Splitter, last: Int {
    if @is_for(prices, splitter, last) and amount <= last {
      result.units == size_of(prices, :split(splitter), amount)
    }
  }

  if amount < 2 * @minimum or amount - @minimum >= @costs.size { return 0 }
  total = amount - 2 * @minimum
  max(@costs[amount - @minimum] - (@costs[@parts[total]] + @costs[total - @parts[total]]), 0)
}

pub fn BestSplits.beyond(self, tolerance: Price) -> List<Range> {
  ranges.find(2 * @minimum, @minimum + @costs.size - 1, tolerance, amount => @gain_at(amount))
}

// Keeps just what it takes to show an example of each range.
pub fn BestSplits.with_ranges(take self, found: [Range]) -> Splits {
  Splits { ranges: found, minimum: @minimum, parts: @parts }
}

// What the splitter gains by this one split, whether or not it's the best.
pub fn gain_by(prices: Schedule, splitter: Splitter, amount: Int, part: Int) -> Money {
  claim result.units == gain(prices, splitter, amount, part)

  cost_to(splitter, prices.price(amount))
    - (cost_to(splitter, prices.price(part)) + cost_to(splitter, prices.price(amount - part)))
}

fn cost_to(splitter: Splitter, withdrawal: Breakdown) -> Money {
  match splitter {
    :customer => withdrawal.fee
    :agent => -withdrawal.agent
  }
}
