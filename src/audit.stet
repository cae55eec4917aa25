// The checks that the audit makes of every amount.
import ./money { Money, Price }
import ./ranges { Range, are_apart, is_reported }
import ./schedule { Breakdown, Party, Schedule }
import ./split

// The smallest banknote. Much less, and rounding to the naira would pass for a sudden jump.
pub const default_jump: Price = 5

// A warning takes more than this.
pub data Tolerances { jump: Price = default_jump, gain: Price = 0 }

// Who would gain by making one withdrawal into two.
pub type Splitter = customer | agent

pub data Splits { ranges: List<Range>, minimum: Int, parts: List<Int> }

// Returns one of the two withdrawals in the best split of `amount`.
pub fn Splits.best_part(self, amount: Int) -> Int { @minimum + @parts[amount - 2 * @minimum] }

pub data Findings {
  company_losses: List<Range>,
  agent_losses: List<Range>,
  supervisor_losses: List<Range>,
  jumps: List<Range>,
  customer_splits: Splits,
  agent_splits: Splits,
}

pub fn Findings.losses(self, party: Party) -> [Range] {
  match party {
    :company => @company_losses
    :agent => @agent_losses
    :supervisor => @supervisor_losses
  }
}

pub fn Findings.splits(self, splitter: Splitter) -> read Splits {
  match splitter {
    :customer => @customer_splits
    :agent => @agent_splits
  }
}

pub fn Findings.is_empty(self) -> Bool {
  Party.all.all(party => @losses(party).is_empty())
    and @jumps.is_empty()
    and Splitter.all.all(splitter => @splits(splitter).ranges.is_empty())
}

// Whether there's nothing to warn of at any amount.
pub spec fn is_sound(prices: Schedule, tolerances: Tolerances) -> Bool {
  minimum = prices.minimum
  every amount in minimum..=prices.limit {
    parts = prices.price(amount)
    parts.margin >= 0
      and parts.agent >= 0
      and parts.supervisor >= 0
      and (amount == minimum or not jumps_at(prices, amount, tolerances.jump))
      and every part in minimum..=amount - minimum {
        gain(prices, :customer, amount, part) <= tolerances.gain
          and gain(prices, :agent, amount, part) <= tolerances.gain
      }
  }
}

pub fn examine(prices: Schedule, tolerances: Tolerances = Tolerances {}) -> Findings {
  claim result.is_empty() == is_sound(prices, tolerances)
  claim every party: Party { result.losses(party) == find_losses(prices, party) }
  claim result.jumps == find_jumps(prices, tolerances.jump)
  claim every splitter: Splitter {
    result.splits(splitter) == find_splits(prices, splitter, tolerances.gain)
  }

  Findings {
    company_losses: find_losses(prices, :company),
    agent_losses: find_losses(prices, :agent),
    supervisor_losses: find_losses(prices, :supervisor),
    jumps: find_jumps(prices, tolerances.jump),
    customer_splits: find_splits(prices, :customer, tolerances.gain),
    agent_splits: find_splits(prices, :agent, tolerances.gain),
  }
}

fn find_losses(prices: Schedule, party: Party) -> List<Range> {
  claim every amount in prices.minimum..=prices.limit {
    is_reported(result, amount) == (prices.price(amount).kept_by(party) < 0)
  }

  claim every range in result {
    prices.minimum <= range.first <= range.worst <= range.last <= prices.limit
      and range.harm > 0
      and prices.price(range.worst).kept_by(party) == -range.harm
  }

  // The example is the greatest loss in its range, and the lowest amount if several tie.
  claim every range in result, amount in range.first..=range.last {
    loss = -prices.price(amount).kept_by(party)
    if amount < range.worst { loss < range.harm } else { loss <= range.harm }
  }

  claim are_apart(result)

  ranges.find(prices.minimum, prices.limit, 0, amount => -prices.price(amount).kept_by(party))
}

// It's zero if the party loses nothing, or the schedule doesn't cover the amount.
pub fn loss_at(prices: Schedule, party: Party, amount: Int) -> Money {
  if amount < prices.minimum or amount > prices.limit { return 0 }
  max(-prices.price(amount).kept_by(party), 0)
}

// Whether the fee, or what any party keeps, differs by more than `size` from a naira below.
spec fn jumps_at(prices: Schedule, amount: Int, size: Money) -> Bool {
  before = prices.price(amount - 1)
  after = prices.price(amount)
  not (-size <= after.fee - before.fee <= size
    and -size <= after.agent - before.agent <= size
    and -size <= after.supervisor - before.supervisor <= size
    and -size <= after.margin - before.margin <= size)
}

fn find_jumps(prices: Schedule, tolerance: Price) -> List<Range> {
  claim every amount in prices.minimum + 1..=prices.limit {
    is_reported(result, amount) == jumps_at(prices, amount, tolerance)
  }

  claim every range in result {
    prices.minimum < range.first <= range.worst <= range.last <= prices.limit
  }

  // The example jumps by just `harm`. Nothing in its range jumps by more, or as much lower down.
  claim every range in result { jumps_at(prices, range.worst, range.harm - 0.01) }
  claim every range in result, amount in range.first..=range.last {
    not jumps_at(prices, amount, if amount < range.worst { range.harm - 0.01 } else { range.harm })
  }

  claim are_apart(result)

  ranges.find(prices.minimum + 1, prices.limit, tolerance, amount => jump_at(prices, amount))
}

// The largest change from a naira below. It's zero unless the schedule covers both amounts.
pub fn jump_at(prices: Schedule, amount: Int) -> Money {
  if amount <= prices.minimum or amount > prices.limit { return 0 }
  before = prices.price(amount - 1)
  after = prices.price(amount)
  max(
    max((after.fee - before.fee).abs(), (after.margin - before.margin).abs()),
    max((after.agent - before.agent).abs(), (after.supervisor - before.supervisor).abs()),
  )
}

// What the splitter gains if `amount` is withdrawn as `part` and the rest.
spec fn gain(prices: Schedule, splitter: Splitter, amount: Int, part: Int) -> Money {
  whole = prices.price(amount)
  first = prices.price(part)
  second = prices.price(amount - part)
  match splitter {
    :customer => whole.fee - (first.fee + second.fee)
    :agent => first.agent + second.agent - whole.agent
  }
}

// Each of the two withdrawals has to be at least the minimum.
fn find_splits(prices: Schedule, splitter: Splitter, tolerance: Price) -> Splits {
  spec minimum = prices.minimum
  claim every amount in minimum..=prices.limit, part in minimum..=amount - minimum {
    if gain(prices, splitter, amount, part) > tolerance { is_reported(result.ranges, amount) }
  }

  claim every range in result.ranges, amount in range.first..=range.last {
    part = result.best_part(amount)
    minimum <= part <= amount - minimum
      and amount <= prices.limit
      and tolerance < gain(prices, splitter, amount, part) <= range.harm
  }

  claim every range in result.ranges {
    range.first <= range.worst <= range.last
      and range.harm == gain(prices, splitter, range.worst, result.best_part(range.worst))
  }

  // No split of any amount in a range gains more than its example, or as much lower down.
  claim every range in result.ranges, amount in range.first..=range.last {
    every part in minimum..=amount - minimum {
      gained = gain(prices, splitter, amount, part)
      if amount < range.worst { gained < range.harm } else { gained <= range.harm }
    }
  }

  claim are_apart(result.ranges)

  best = BestSplits(prices, splitter, prices.limit)
  best.with_ranges(best.beyond(tolerance))
}

// Both lists count up from the minimum, so `parts` begins with the split of twice the minimum.
pub type BestSplits { minimum: Int, costs: List<Money>, parts: List<Int> }

// Searches for the best split of each amount that the schedule covers, up to `last`.
pub fn BestSplits.new(prices: Schedule, splitter: Splitter, last: Int) -> BestSplits {
  count = max(min(last, prices.limit) - prices.minimum + 1, 0)
  costs = List.filled_by(count, at => cost_to(splitter, prices.price(prices.minimum + at)))
  parts = split.cheapest_parts(costs, split.choose_stride(costs))
  BestSplits { minimum: prices.minimum, costs, parts }
}

// It's zero if no split gains anything, or the search didn't cover the amount.
pub fn BestSplits.gain_at(self, amount: Int) -> Money {
  if amount < 2 * @minimum or amount - @minimum >= @costs.size { return 0 }
  total = amount - 2 * @minimum
  max(@costs[amount - @minimum] - (@costs[@parts[total]] + @costs[total - @parts[total]]), 0)
}

pub fn BestSplits.beyond(self, tolerance: Price) -> List<Range> {
  ranges.find(2 * @minimum, @minimum + @costs.size - 1, tolerance, amount => @gain_at(amount))
}

// Keeps just what it takes to show an example of each range.
pub fn BestSplits.with_ranges(take self, found: [Range]) -> Splits {
  Splits { ranges: found, minimum: @minimum, parts: @parts }
}

// What the splitter gains by this one split, whether or not it's the best.
pub fn gain_by(prices: Schedule, splitter: Splitter, amount: Int, part: Int) -> Money {
  cost_to(splitter, prices.price(amount))
    - (cost_to(splitter, prices.price(part)) + cost_to(splitter, prices.price(amount - part)))
}

fn cost_to(splitter: Splitter, withdrawal: Breakdown) -> Money {
  match splitter {
    :customer => withdrawal.fee
    :agent => -withdrawal.agent
  }
}
