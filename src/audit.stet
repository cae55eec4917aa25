// Searches every amount of one schedule for losses, jumps and worthwhile splits.
import ./best_splits { BestSplits }
import ./findings { Findings, Splits }
import ./meaning { is_sound, jumps_by_more_than, kobo_gained, size_of }
import ./money { Money, Price }
import ./problems { Problem, Splitter, Tolerances }
import ./ranges { Range, are_apart, is_reported }
import ./schedule { Party, Schedule }

// The figure that's measured is the size of each problem.
pub fn examine(prices: Schedule, tolerances: Tolerances = Tolerances {}) -> Findings {
  claim result.is_empty() == is_sound(prices, tolerances)
  claim every party: Party { result.losses(party) == find_losses(prices, party) }
  claim result.jumps == find_jumps(prices, tolerances.jump)
  claim every splitter: Splitter {
    result.splits(splitter) == find_splits(prices, splitter, tolerances.gain)
  }

  found = Findings {
    company_losses: find_losses(prices, :company),
    agent_losses: find_losses(prices, :agent),
    supervisor_losses: find_losses(prices, :supervisor),
    jumps: find_jumps(prices, tolerances.jump),
    customer_splits: find_splits(prices, :customer, tolerances.gain),
    agent_splits: find_splits(prices, :agent, tolerances.gain),
  }

  // Any one warning shows that the schedule isn't sound. Taken together, they need a long search.
  prove found.jumps.is_empty() or not is_sound(prices, tolerances)
  prove every party: Party {
    found.losses(party).is_empty() or not is_sound(prices, tolerances)
  }

  prove every splitter: Splitter {
    found.splits(splitter).ranges.is_empty() or not is_sound(prices, tolerances)
  }

  found
}

fn find_losses(prices: Schedule, party: Party) -> List<Range> {
  claim every amount in prices.minimum..=prices.limit {
    is_reported(result, amount) == (prices.price(amount).kept_by(party) < 0)
  }

  claim every range in result {
    prices.minimum <= range.first <= range.worst <= range.last <= prices.limit
      and range.peak > 0
      and prices.price(range.worst).kept_by(party) == -range.peak
  }

  // The example is the greatest loss in its range, and the lowest amount if several tie.
  claim every range in result, amount in range.first..=range.last {
    loss = -prices.price(amount).kept_by(party)
    if amount < range.worst { loss < range.peak } else { loss <= range.peak }
  }

  claim are_apart(result)

  ranges.find(prices.minimum, prices.limit, 0, amount => loss_at(prices, party, amount))
}

// It's zero if the party loses nothing, or the schedule doesn't cover the amount.
pub fn loss_at(prices: Schedule, party: Party, amount: Int) -> Money {
  claim result.units == size_of(prices, :loss(party), amount)

  if amount < prices.minimum or amount > prices.limit { return 0 }
  max(-prices.price(amount).kept_by(party), 0)
}

fn find_jumps(prices: Schedule, tolerance: Price) -> List<Range> {
  claim every amount in prices.minimum + 1..=prices.limit {
    is_reported(result, amount) == jumps_by_more_than(prices, amount, tolerance)
  }

  claim every range in result {
    prices.minimum < range.first <= range.worst <= range.last <= prices.limit
  }

  // The example jumps by just `peak`. Nothing in its range jumps by more, or as much lower down.
  claim every range in result { jumps_by_more_than(prices, range.worst, range.peak - 0.01) }
  claim every range in result, amount in range.first..=range.last {
    not jumps_by_more_than(
      prices,
      amount,
      if amount < range.worst { range.peak - 0.01 } else { range.peak },
    )
  }

  claim are_apart(result)

  ranges.find(prices.minimum + 1, prices.limit, tolerance, amount => jump_at(prices, amount))
}

// The largest change from a naira below. It's zero unless the schedule covers both amounts.
pub fn jump_at(prices: Schedule, amount: Int) -> Money {
  claim result.units == size_of(prices, :jump, amount)

  if amount <= prices.minimum or amount > prices.limit { return 0 }
  before = prices.price(amount - 1)
  after = prices.price(amount)
  max(
    max((after.fee - before.fee).abs(), (after.margin - before.margin).abs()),
    max((after.agent - before.agent).abs(), (after.supervisor - before.supervisor).abs()),
  )
}

// Each of the two withdrawals has to be at least the minimum.
fn find_splits(prices: Schedule, splitter: Splitter, tolerance: Price) -> Splits {
  spec minimum = prices.minimum
  claim every amount in minimum..=prices.limit, part in minimum..=amount - minimum {
    if kobo_gained(prices, splitter, amount, part) > tolerance.units {
      is_reported(result.ranges, amount)
    }
  }

  claim every range in result.ranges, amount in range.first..=range.last {
    part = result.parts.of(amount)
    minimum <= part <= amount - minimum
      and amount <= prices.limit
      and tolerance.units < kobo_gained(prices, splitter, amount, part) <= range.peak.units
  }

  claim every range in result.ranges {
    range.first <= range.worst <= range.last
      and range.peak.units
        == kobo_gained(prices, splitter, range.worst, result.parts.of(range.worst))
  }

  // No split of any amount in a range gains more than its example, or as much lower down.
  claim every range in result.ranges, amount in range.first..=range.last {
    every part in minimum..=amount - minimum {
      gained = kobo_gained(prices, splitter, amount, part)
      if amount < range.worst { gained < range.peak.units } else { gained <= range.peak.units }
    }
  }

  claim are_apart(result.ranges)

  best = BestSplits(prices, splitter, prices.limit)
  Splits { ranges: best.beyond(tolerance), parts: best.parts }
}

// check warns just where a problem's size is beyond the tolerance, which is what compare goes by.
pub proof fn warns_by_size(
  prices: Schedule,
  tolerances: Tolerances,
  problem: Problem,
  amount: Int,
) {
  claim if examine(prices, tolerances) returns found {
    is_reported(found.of(problem), amount)
      == (size_of(prices, problem, amount) > tolerances.of(problem))
  }
}
