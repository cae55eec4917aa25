// What a change of prices comes to on real withdrawals.
import ./comparison { Comparison }
import ./equation { Equation }
import ./money { Amount }
import ./schedule { Schedule }

// Some withdrawals under one schedule. `at_a_loss` counts those on which the company loses money.
pub data Tally { total: Equation, at_a_loss: Int }

// Whether each of `amounts` is counted once, and is priced and rounded alone.
spec fn Tally.is_of(self, prices: Schedule, amounts: [Amount]) -> Bool {
  @total.fee == amounts.sum(amount => prices.fee_on(amount))
    and @total.tax == amounts.sum(amount => prices.charged_on(amount, :tax))
    and @total.costs == amounts.sum(amount => prices.charged_on(amount, :cost))
    and @total.agent == amounts.sum(amount => prices.kept_on(amount, :agent))
    and @total.supervisor == amounts.sum(amount => prices.kept_on(amount, :supervisor))
    and @total.margin == amounts.sum(amount => prices.kept_on(amount, :company))
    and @at_a_loss == amounts.count(amount => prices.kept_on(amount, :company) < 0)
}

fn tally_under(prices: Schedule, amounts: [Amount]) -> Tally {
  claim result.is_of(prices, amounts)

  var total = Equation(), at_a_loss = 0
  for amount in amounts {
    withdrawal = prices.price(amount)
    total.add(withdrawal)
    if withdrawal.margin < 0 { at_a_loss += 1 }
  }

  Tally { total, at_a_loss }
}

pub data Totals { counted: Int, left_out: Int, current: Tally, proposed: Tally }

// A withdrawal is left out of both totals unless both schedules cover it.
pub fn add_up(prices: Comparison, amounts: [Amount]) -> Totals {
  spec shared = amounts.filter(amount => prices.compares(amount))
  claim result.counted == shared.size
  claim result.left_out == amounts.count(amount => not prices.compares(amount))
  claim result.current.is_of(prices.current, shared)
    and result.proposed.is_of(prices.proposed, shared)

  // No withdrawal is lost or counted twice.
  claim result.counted + result.left_out == amounts.size

  compared = amounts.filter(amount => prices.first <= amount <= prices.last)
  Totals {
    counted: compared.size,
    left_out: amounts.size - compared.size,
    current: tally_under(prices.current, compared),
    proposed: tally_under(prices.proposed, compared),
  }
}
