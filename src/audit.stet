// The checks that the audit makes of every amount.
import ./money { Money, Price }
import ./ranges { Range, are_apart, is_reported }
import ./schedule { Breakdown, Party, Schedule }
import ./split { Cost }

// The smallest banknote. Much less, and rounding to the naira would pass for a sudden jump.
pub const default_jump: Price = 5

// A warning takes more than this.
pub data Tolerances { jump: Price = default_jump, gain: Price = 0 }

// Who would gain by making one withdrawal into two.
pub type Splitter = customer | agent

pub data Splits { ranges: List<Range>, minimum: Int, parts: List<Int> }

// Returns one of the two withdrawals in the best split of `amount`.
pub fn Splits.best_part(self, amount: Int) -> Int { @minimum + @parts[amount - 2 * @minimum] }

pub data Findings {
  company_losses: List<Range>,
  agent_losses: List<Range>,
  supervisor_losses: List<Range>,
  jumps: List<Range>,
  customer_splits: Splits,
  agent_splits: Splits,
}

pub fn Findings.losses(self, party: Party) -> [Range] {
  match party {
    :company => @company_losses
    :agent => @agent_losses
    :supervisor => @supervisor_losses
  }
}

pub fn Findings.splits(self, splitter: Splitter) -> read Splits {
  match splitter {
    :customer => @customer_splits
    :agent => @agent_splits
  }
}

pub fn Findings.is_empty(self) -> Bool {
  claim result == every problem: Problem { @of(problem).is_empty() }

  prove @of(:jump) == @jumps
  prove every party: Party { @of(:loss(party)) == @losses(party) }
  prove every splitter: Splitter { @of(:split(splitter)) == @splits(splitter).ranges }
  Party.all.all(party => @losses(party).is_empty())
    and @jumps.is_empty()
    and Splitter.all.all(splitter => @splits(splitter).ranges.is_empty())
}

// Whether there's nothing to warn of at any amount.
pub spec fn is_sound(prices: Schedule, tolerances: Tolerances) -> Bool {
  minimum = prices.minimum
  every amount in minimum..=prices.limit {
    parts = prices.price(amount)
    parts.margin >= 0
      and parts.agent >= 0
      and parts.supervisor >= 0
      and (amount == minimum or not jumps_at(prices, amount, tolerances.jump))
      and every part in minimum..=amount - minimum {
        gain(prices, :customer, amount, part) <= tolerances.gain.units
          and gain(prices, :agent, amount, part) <= tolerances.gain.units
      }
  }
}

// Each of these has a section in the report.
pub spec type Problem = loss(Party) | jump | split(Splitter)

pub spec fn Findings.of(self, problem: Problem) -> [Range] {
  match problem {
    :loss(party) => @losses(party)
    :jump => @jumps
    :split(splitter) => @splits(splitter).ranges
  }
}

// In kobo, like the sizes below.
pub spec fn Tolerances.of(self, problem: Problem) -> Int {
  match problem {
    :loss(_) => 0
    :jump => @jump.units
    :split(_) => @gain.units
  }
}

// How large a problem is, in kobo. It's 0 where there's none, or the amount isn't covered.
pub spec fn size_of(prices: Schedule, problem: Problem, amount: Int) -> Int {
  claim result >= 0

  if not prices.minimum <= amount <= prices.limit { return 0 }
  match problem {
    :loss(party) => if prices.kept_on(amount, party) < 0 {
      -prices.kept_on(amount, party)
    } else {
      0
    }
    :jump => if amount == prices.minimum { 0 } else { largest_change(prices, amount) }
    :split(splitter) => best_gain(prices, splitter, amount, amount - prices.minimum)
  }
}

spec fn largest_change(prices: Schedule, amount: Int) -> Int {
  fee = prices.fee_on(amount) - prices.fee_on(amount - 1)
  company = prices.kept_on(amount, :company) - prices.kept_on(amount - 1, :company)
  agent = prices.kept_on(amount, :agent) - prices.kept_on(amount - 1, :agent)
  supervisor = prices.kept_on(amount, :supervisor) - prices.kept_on(amount - 1, :supervisor)
  max(
    max(max(fee, company), max(agent, supervisor)),
    -min(min(fee, company), min(agent, supervisor)),
  )
}

// What the splitter gains, in kobo, if `amount` is withdrawn as `part` and the rest.
pub spec fn gain(prices: Schedule, splitter: Splitter, amount: Int, part: Int) -> Int {
  rest = amount - part
  match splitter {
    :customer => prices.fee_on(amount) - prices.fee_on(part) - prices.fee_on(rest)
    :agent =>
      prices.kept_on(part, :agent) + prices.kept_on(rest, :agent) - prices.kept_on(amount, :agent)
  }
}

// Tries every part from the minimum to `last`, and gives 0 if none of them gains.
spec fn best_gain(prices: Schedule, splitter: Splitter, amount: Int, last: Int) -> Int {
  claim result >= 0
  claim every part in prices.minimum..=last { gain(prices, splitter, amount, part) <= result }

  claim result == 0
    or any part in prices.minimum..=last { gain(prices, splitter, amount, part) == result }

  decreases last

  if last < prices.minimum { return 0 }
  max(best_gain(prices, splitter, amount, last - 1), gain(prices, splitter, amount, last))
}

pub fn examine(prices: Schedule, tolerances: Tolerances = Tolerances {}) -> Findings {
  claim result.is_empty() == is_sound(prices, tolerances)
  claim every party: Party { result.losses(party) == find_losses(prices, party) }
  claim result.jumps == find_jumps(prices, tolerances.jump)
  claim every splitter: Splitter {
    result.splits(splitter) == find_splits(prices, splitter, tolerances.gain)
  }

  found = Findings {
    company_losses: find_losses(prices, :company),
    agent_losses: find_losses(prices, :agent),
    supervisor_losses: find_losses(prices, :supervisor),
    jumps: find_jumps(prices, tolerances.jump),
    customer_splits: find_splits(prices, :customer, tolerances.gain),
    agent_splits: find_splits(prices, :agent, tolerances.gain),
  }

  // Any one warning shows that the schedule isn't sound. Taken together, they need a long search.
  prove found.jumps.is_empty() or not is_sound(prices, tolerances)
  prove every party: Party {
    found.losses(party).is_empty() or not is_sound(prices, tolerances)
  }

  prove every splitter: Splitter {
    found.splits(splitter).ranges.is_empty() or not is_sound(prices, tolerances)
  }

  found
}

// check warns just where a problem's size is beyond the tolerance, which is what compare goes by.
pub proof fn warns_by_size(
  prices: Schedule,
  tolerances: Tolerances,
  problem: Problem,
  amount: Int,
) {
  claim if examine(prices, tolerances) returns found {
    is_reported(found.of(problem), amount)
      == (size_of(prices, problem, amount) > tolerances.of(problem))
  }
}

fn find_losses(prices: Schedule, party: Party) -> List<Range> {
  claim every amount in prices.minimum..=prices.limit {
    is_reported(result, amount) == (prices.price(amount).kept_by(party) < 0)
  }

  claim every range in result {
    prices.minimum <= range.first <= range.worst <= range.last <= prices.limit
      and range.harm > 0
      and prices.price(range.worst).kept_by(party) == -range.harm
  }

  // The example is the greatest loss in its range, and the lowest amount if several tie.
  claim every range in result, amount in range.first..=range.last {
    loss = -prices.price(amount).kept_by(party)
    if amount < range.worst { loss < range.harm } else { loss <= range.harm }
  }

  claim are_apart(result)

  ranges.find(prices.minimum, prices.limit, 0, amount => -prices.price(amount).kept_by(party))
}

// It's zero if the party loses nothing, or the schedule doesn't cover the amount.
pub fn loss_at(prices: Schedule, party: Party, amount: Int) -> Money {
  claim result.units == size_of(prices, :loss(party), amount)

  if amount < prices.minimum or amount > prices.limit { return 0 }
  max(-prices.price(amount).kept_by(party), 0)
}

// Whether the fee, or what any party keeps, differs by more than `size` from a naira below.
spec fn jumps_at(prices: Schedule, amount: Int, size: Money) -> Bool {
  before = prices.price(amount - 1)
  after = prices.price(amount)
  not (-size <= after.fee - before.fee <= size
    and -size <= after.agent - before.agent <= size
    and -size <= after.supervisor - before.supervisor <= size
    and -size <= after.margin - before.margin <= size)
}

fn find_jumps(prices: Schedule, tolerance: Price) -> List<Range> {
  claim every amount in prices.minimum + 1..=prices.limit {
    is_reported(result, amount) == jumps_at(prices, amount, tolerance)
  }

  claim every range in result {
    prices.minimum < range.first <= range.worst <= range.last <= prices.limit
  }

  // The example jumps by just `harm`. Nothing in its range jumps by more, or as much lower down.
  claim every range in result { jumps_at(prices, range.worst, range.harm - 0.01) }
  claim every range in result, amount in range.first..=range.last {
    not jumps_at(prices, amount, if amount < range.worst { range.harm - 0.01 } else { range.harm })
  }

  claim are_apart(result)

  ranges.find(prices.minimum + 1, prices.limit, tolerance, amount => jump_at(prices, amount))
}

// The largest change from a naira below. It's zero unless the schedule covers both amounts.
pub fn jump_at(prices: Schedule, amount: Int) -> Money {
  claim result.units == size_of(prices, :jump, amount)

  if amount <= prices.minimum or amount > prices.limit { return 0 }
  before = prices.price(amount - 1)
  after = prices.price(amount)
  max(
    max((after.fee - before.fee).abs(), (after.margin - before.margin).abs()),
    max((after.agent - before.agent).abs(), (after.supervisor - before.supervisor).abs()),
  )
}

// Each of the two withdrawals has to be at least the minimum.
fn find_splits(prices: Schedule, splitter: Splitter, tolerance: Price) -> Splits {
  spec minimum = prices.minimum
  claim every amount in minimum..=prices.limit, part in minimum..=amount - minimum {
    if gain(prices, splitter, amount, part) > tolerance.units { is_reported(result.ranges, amount) }
  }

  claim every range in result.ranges, amount in range.first..=range.last {
    part = result.best_part(amount)
    minimum <= part <= amount - minimum
      and amount <= prices.limit
      and tolerance.units < gain(prices, splitter, amount, part) <= range.harm.units
  }

  claim every range in result.ranges {
    range.first <= range.worst <= range.last
      and range.harm.units == gain(prices, splitter, range.worst, result.best_part(range.worst))
  }

  // No split of any amount in a range gains more than its example, or as much lower down.
  claim every range in result.ranges, amount in range.first..=range.last {
    every part in minimum..=amount - minimum {
      gained = gain(prices, splitter, amount, part)
      if amount < range.worst { gained < range.harm.units } else { gained <= range.harm.units }
    }
  }

  claim are_apart(result.ranges)

  best = BestSplits(prices, splitter, prices.limit)
  best.with_ranges(best.beyond(tolerance))
}

// Both lists count up from the minimum, so `parts` begins with the split of twice the minimum.
pub type BestSplits { minimum: Int, costs: List<Cost>, parts: List<Int> }

// Whether this has the cost and the cheapest split of each covered amount, up to `last`.
pub spec fn BestSplits.is_for(self, prices: Schedule, splitter: Splitter, last: Int) -> Bool {
  @minimum == prices.minimum
    and @costs.size == max(min(last, prices.limit) - prices.minimum + 1, 0)
    and @parts.size == @costs.size
    and (every at in 0..@costs.size {
      @costs[at].units == match splitter {
        :customer => prices.fee_on(@minimum + at)
        :agent => -prices.kept_on(@minimum + at, :agent)
      }
    })
    and every total in 0..@costs.size { split.is_cheapest(@costs, total, @parts[total]) }
}

// Searches for the best split of each amount that the schedule covers, up to `last`.
// Without `inline`, checking a simple schedule takes about a fifth longer.
pub inline fn BestSplits.new(prices: Schedule, splitter: Splitter, last: Int) -> BestSplits {
  claim result.is_for(prices, splitter, last)

  count = max(min(last, prices.limit) - prices.minimum + 1, 0)
  costs = List.filled_by(count, at => Cost(cost_to(splitter, prices.price(prices.minimum + at))))
  parts = split.cheapest_parts(costs, split.choose_stride(costs))
  BestSplits { minimum: prices.minimum, costs, parts }
}

// It's zero if no split gains anything, or the search didn't cover the amount.
pub fn BestSplits.gain_at(self, amount: Int) -> Money {
  claim every prices: Schedule, splitter: Splitter, last: Int {
    if @is_for(prices, splitter, last) and amount <= last {
      result.units == size_of(prices, :split(splitter), amount)
    }
  }

  if amount < 2 * @minimum or amount - @minimum >= @costs.size { return 0 }
  total = amount - 2 * @minimum
  max(@costs[amount - @minimum] - (@costs[@parts[total]] + @costs[total - @parts[total]]), 0)
}

pub fn BestSplits.beyond(self, tolerance: Price) -> List<Range> {
  ranges.find(2 * @minimum, @minimum + @costs.size - 1, tolerance, amount => @gain_at(amount))
}

// Keeps just what it takes to show an example of each range.
pub fn BestSplits.with_ranges(take self, found: [Range]) -> Splits {
  Splits { ranges: found, minimum: @minimum, parts: @parts }
}

// What the splitter gains by this one split, whether or not it's the best.
pub fn gain_by(prices: Schedule, splitter: Splitter, amount: Int, part: Int) -> Money {
  claim result.units == gain(prices, splitter, amount, part)

  cost_to(splitter, prices.price(amount))
    - (cost_to(splitter, prices.price(part)) + cost_to(splitter, prices.price(amount - part)))
}

fn cost_to(splitter: Splitter, withdrawal: Breakdown) -> Money {
  match splitter {
    :customer => withdrawal.fee
    :agent => -withdrawal.agent
  }
}
