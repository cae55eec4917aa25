// Why one pass through the charges gives each percentage the figure that it names.
part of schedule

// No figure depends on itself or on a later one, so working them out again changes nothing.
proof fn figures_are_settled(prices: Schedule, amount: Int) {
  spec known = figures(prices, amount)
  claim known.amount == amount and known.fee == charged(prices.fee, known)
  claim known.included == total_included(prices.charges, amount)
  claim known.tax == total_of(prices.charges, :tax, known)
  claim known.company_costs == company_costs(prices.charges, known)
  claim known.agent_commission == total_of(prices.charges, :agent_commission, known)
}

// The charges before the one at `at` include all those of an earlier kind.
proof fn earlier_kinds_are_done(prices: Schedule, at: Int, known: Figures) {
  require 0 <= at < prices.charges.size

  spec done = prices.charges[..at]
  spec reached = Int(prices.charges[at].kind)
  claim every kind: Kind {
    if Int(kind) < reached {
      total_of(done, kind, known) == total_of(prices.charges, kind, known)
    }
  }

  claim if Int(Kind.cost) < reached {
    company_costs(done, known) == company_costs(prices.charges, known)
  }
}
