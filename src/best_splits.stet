// The best way to make each withdrawal into two, for the customer or for the agent.
import ./meaning { kobo_gained, size_of }
import ./money { Money, Price }
import ./problems { Splitter }
import ./ranges { Range }
import ./schedule { Schedule }
import ./split { Cost }

// One of the two withdrawals in the best split of each amount, less the minimum.
pub type BestParts { minimum: Int, above_minimum: List<Int> }

// Both withdrawals are at least the minimum, so this is the first amount that has a split.
fn BestParts.first(self) -> Int { 2 * @minimum }

pub fn BestParts.of(self, amount: Int) -> Int { @minimum + @above_minimum[amount - @first()] }

// `costs` has what each amount costs the splitter, from the minimum up.
pub type BestSplits { costs: List<Cost>, pub readonly parts: BestParts }

// Whether this has the cost and the cheapest split of each covered amount, up to `last`.
pub spec fn BestSplits.is_for(self, prices: Schedule, splitter: Splitter, last: Int) -> Bool {
  @parts.minimum == prices.minimum
    and @costs.size == max(min(last, prices.limit) - prices.minimum + 1, 0)
    and @parts.above_minimum.size == @costs.size
    and (every at in 0..@costs.size {
      @costs[at].units == match splitter {
        :customer => prices.fee_on(prices.minimum + at)
        :agent => -prices.kept_on(prices.minimum + at, :agent)
      }
    })
    and every total in 0..@costs.size {
      split.is_cheapest(@costs, total, @parts.above_minimum[total])
    }
}

// Searches for the best split of each amount that the schedule covers, up to `last`.
// Without `inline`, checking a simple schedule takes about a fifth longer.
pub inline fn BestSplits.new(prices: Schedule, splitter: Splitter, last: Int) -> BestSplits {
  claim result.is_for(prices, splitter, last)

  count = max(min(last, prices.limit) - prices.minimum + 1, 0)
  who = splitter.stakeholder
  costs = List.filled_by(count, at => Cost(-prices.price(prices.minimum + at).stake_of(who)))
  above_minimum = split.cheapest_parts(costs, split.choose_stride(costs))
  BestSplits { costs, parts: BestParts { minimum: prices.minimum, above_minimum } }
}

fn BestSplits.last(self) -> Int { @parts.minimum + @costs.size - 1 }

fn BestSplits.cost_of(self, amount: Int) -> Cost { @costs[amount - @parts.minimum] }

// It's zero if no split gains anything, or the search didn't cover the amount.
pub fn BestSplits.best_gain_at(self, amount: Int) -> Money {
  claim every prices: Schedule, splitter: Splitter, last: Int {
    if @is_for(prices, splitter, last) and amount <= last {
      result.units == size_of(prices, :split(splitter), amount)
    }
  }

  if not @parts.first() <= amount <= @last() { return 0 }
  part = @parts.of(amount)
  max(@cost_of(amount) - (@cost_of(part) + @cost_of(amount - part)), 0)
}

pub fn BestSplits.beyond(self, tolerance: Price) -> List<Range> {
  ranges.find(@parts.first(), @last(), tolerance, amount => @best_gain_at(amount))
}

// What the splitter gains by this one split, whether or not it's the best.
pub fn gain_of_one_split(prices: Schedule, splitter: Splitter, amount: Int, part: Int) -> Money {
  claim result.units == kobo_gained(prices, splitter, amount, part)

  who = splitter.stakeholder
  prices.price(part).stake_of(who)
    + prices.price(amount - part).stake_of(who)
    - prices.price(amount).stake_of(who)
}
