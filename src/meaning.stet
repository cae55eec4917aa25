// What each problem means, put as plainly as possible. None of this runs. The claims of the audit
// and of the comparison hold their code to it, so it has to stay apart from that code.
import ./money { Money }
import ./problems { Problem, Splitter, Tolerances }
import ./schedule { Schedule }

// Whether there's nothing to warn of at any amount.
pub spec fn is_sound(prices: Schedule, tolerances: Tolerances) -> Bool {
  minimum = prices.minimum
  every amount in minimum..=prices.limit {
    parts = prices.price(amount)
    parts.margin >= 0
      and parts.agent >= 0
      and parts.supervisor >= 0
      and (amount == minimum or not jumps_by_more_than(prices, amount, tolerances.jump))
      and every part in minimum..=amount - minimum {
        kobo_gained(prices, :customer, amount, part) <= tolerances.gain.units
          and kobo_gained(prices, :agent, amount, part) <= tolerances.gain.units
      }
  }
}

// How large a problem is, in kobo. It's 0 where there's none, or the amount isn't covered.
pub spec fn size_of(prices: Schedule, problem: Problem, amount: Int) -> Int {
  claim result >= 0

  if not prices.minimum <= amount <= prices.limit { return 0 }
  match problem {
    :loss(party) => if prices.kept_on(amount, party) < 0 {
      -prices.kept_on(amount, party)
    } else {
      0
    }
    :jump => if amount == prices.minimum { 0 } else { largest_change(prices, amount) }
    :split(splitter) => most_kobo_gained(prices, splitter, amount, amount - prices.minimum)
  }
}

spec fn largest_change(prices: Schedule, amount: Int) -> Int {
  fee = prices.fee_on(amount) - prices.fee_on(amount - 1)
  company = prices.kept_on(amount, :company) - prices.kept_on(amount - 1, :company)
  agent = prices.kept_on(amount, :agent) - prices.kept_on(amount - 1, :agent)
  supervisor = prices.kept_on(amount, :supervisor) - prices.kept_on(amount - 1, :supervisor)
  max(
    max(max(fee, company), max(agent, supervisor)),
    -min(min(fee, company), min(agent, supervisor)),
  )
}

// Whether the fee, or what any party keeps, differs by more than `size` from a naira below.
pub spec fn jumps_by_more_than(prices: Schedule, amount: Int, size: Money) -> Bool {
  before = prices.price(amount - 1)
  after = prices.price(amount)
  not (-size <= after.fee - before.fee <= size
    and -size <= after.agent - before.agent <= size
    and -size <= after.supervisor - before.supervisor <= size
    and -size <= after.margin - before.margin <= size)
}

// What the splitter gains, in kobo, if `amount` is withdrawn as `part` and the rest.
pub spec fn kobo_gained(prices: Schedule, splitter: Splitter, amount: Int, part: Int) -> Int {
  rest = amount - part
  match splitter {
    :customer => prices.fee_on(amount) - prices.fee_on(part) - prices.fee_on(rest)
    :agent =>
      prices.kept_on(part, :agent) + prices.kept_on(rest, :agent) - prices.kept_on(amount, :agent)
  }
}

// Tries every part from the minimum to `last`, and gives 0 if none of them gains.
spec fn most_kobo_gained(prices: Schedule, splitter: Splitter, amount: Int, last: Int) -> Int {
  claim result >= 0
  claim every part in prices.minimum..=last {
    kobo_gained(prices, splitter, amount, part) <= result
  }

  claim result == 0
    or any part in prices.minimum..=last { kobo_gained(prices, splitter, amount, part) == result }

  decreases last

  if last < prices.minimum { return 0 }
  max(
    most_kobo_gained(prices, splitter, amount, last - 1),
    kobo_gained(prices, splitter, amount, last),
  )
}
