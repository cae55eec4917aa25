// The checks that the audit makes of every amount.
import ./money { Money, Price }
import ./ranges { Range, is_reported }
import ./schedule { Breakdown, Party, Schedule }

// A warning takes more than this.
pub data Tolerances { jump: Price = 1 }

pub data Findings {
  company_losses: List<Range>,
  agent_losses: List<Range>,
  supervisor_losses: List<Range>,
  jumps: List<Range>,
}

pub fn Findings.losses(self, party: Party) -> [Range] {
  match party {
    :company => @company_losses
    :agent => @agent_losses
    :supervisor => @supervisor_losses
  }
}

pub fn Findings.is_empty(self) -> Bool {
  Party.all.all(party => @losses(party).is_empty()) and @jumps.is_empty()
}

pub fn examine(prices: Schedule, tolerances: Tolerances = Tolerances {}) -> Findings {
  Findings {
    company_losses: find_losses(prices, :company),
    agent_losses: find_losses(prices, :agent),
    supervisor_losses: find_losses(prices, :supervisor),
    jumps: find_jumps(prices, tolerances.jump),
  }
}

fn find_losses(prices: Schedule, party: Party) -> List<Range> {
  claim every amount in prices.minimum..=prices.limit {
    is_reported(result, amount) == (prices.price(amount).kept_by(party) < 0)
  }

  claim every range in result {
    prices.minimum <= range.first <= range.worst <= range.last <= prices.limit
      and range.harm > 0
      and prices.price(range.worst).kept_by(party) == -range.harm
  }

  ranges.find(prices.minimum, prices.limit, 0, amount => -prices.price(amount).kept_by(party))
}

// Whether the fee, or what any party keeps, differs by more than `size` from a naira below.
spec fn jumps_at(prices: Schedule, amount: Int, size: Money) -> Bool {
  before = prices.price(amount - 1)
  after = prices.price(amount)
  not (-size <= after.fee - before.fee <= size
    and -size <= after.agent - before.agent <= size
    and -size <= after.supervisor - before.supervisor <= size
    and -size <= after.margin - before.margin <= size)
}

fn find_jumps(prices: Schedule, tolerance: Price) -> List<Range> {
  claim every amount in prices.minimum + 1..=prices.limit {
    is_reported(result, amount) == jumps_at(prices, amount, tolerance)
  }

  claim every range in result {
    prices.minimum < range.first <= range.worst <= range.last <= prices.limit
  }

  ranges.find(prices.minimum + 1, prices.limit, tolerance, amount => {
    largest_change(prices.price(amount - 1), prices.price(amount))
  })
}

fn largest_change(before: Breakdown, after: Breakdown) -> Money {
  max(
    max((after.fee - before.fee).abs(), (after.margin - before.margin).abs()),
    max((after.agent - before.agent).abs(), (after.supervisor - before.supervisor).abs()),
  )
}
