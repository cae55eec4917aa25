// What a change of prices comes to on real withdrawals.
import arrays
import ./comparison { Comparison }
import ./money { Amount }
import ./schedule { Breakdown, Schedule }

// Fees and their parts, in kobo. Enough withdrawals would add up to more than a Money can hold.
pub type Sums {
  pub readonly fee: i128 = 0,
  pub readonly tax: i128 = 0,
  pub readonly costs: i128 = 0,
  pub readonly agent: i128 = 0,
  pub readonly supervisor: i128 = 0,
  pub readonly margin: i128 = 0,
}
  claim @fee == @tax + @costs + @agent + @supervisor + @margin

pub fn Sums.of(withdrawal: Breakdown) -> Sums {
  claim result.fee == withdrawal.fee.units
    and result.tax == withdrawal.tax.units
    and result.costs == withdrawal.costs.units
    and result.agent == withdrawal.agent.units
    and result.supervisor == withdrawal.supervisor.units
    and result.margin == withdrawal.margin.units

  var sums = Sums {}
  sums.add(withdrawal)
  sums
}

fn Sums.add(edit self, withdrawal: Breakdown) {
  @fee += withdrawal.fee.units
  @tax += withdrawal.tax.units
  @costs += withdrawal.costs.units
  @agent += withdrawal.agent.units
  @supervisor += withdrawal.supervisor.units
  @margin += withdrawal.margin.units
}

pub fn Sums.change_to(self, now: Sums) -> Sums {
  claim @fee + result.fee == now.fee
    and @tax + result.tax == now.tax
    and @costs + result.costs == now.costs
    and @agent + result.agent == now.agent
    and @supervisor + result.supervisor == now.supervisor
    and @margin + result.margin == now.margin

  Sums {
    fee: now.fee - @fee,
    tax: now.tax - @tax,
    costs: now.costs - @costs,
    agent: now.agent - @agent,
    supervisor: now.supervisor - @supervisor,
    margin: now.margin - @margin,
  }
}

// `remainder` is what's left of the total once each withdrawal has had `kobo`. It may be negative.
data Quotient { kobo: i128, remainder: i128 }

fn divide(total: i128, count: Int) -> Quotient {
  require count >= 1

  kobo = total.div_round(count, :half_up) else never
  Quotient { kobo, remainder: total - kobo * count }
}

// The average of `count` withdrawals. Each figure is the nearest kobo, unless the parts would then
// miss the fee. In that case, the parts that were closest to rounding the other way do so.
pub fn Sums.average(self, count: Int) -> Sums {
  require count >= 1

  fee = divide(@fee, count).kobo

  // Of parts that tie, the first one here gives way.
  var parts =
    arrays.map([@margin, @supervisor, @agent, @costs, @tax], total => divide(total, count))
  while parts.sum(part => part.kobo) != fee {
    step = (fee - parts.sum(part => part.kobo)).sign()
    closest = parts.find_max_by(part => step * part.remainder) else never
    parts[closest].kobo += step
    parts[closest].remainder -= step * count
  }

  [margin, supervisor, agent, costs, tax] = arrays.map(parts, part => part.kobo)
  Sums { fee, tax, costs, agent, supervisor, margin }
}

// Some withdrawals under one schedule. `at_a_loss` counts those on which the company loses money.
pub data Total { sums: Sums, at_a_loss: Int }

// Whether each of `amounts` is counted once, and is priced and rounded alone.
spec fn Total.is_of(self, prices: Schedule, amounts: [Amount]) -> Bool {
  @sums.fee == amounts.sum(amount => prices.fee_on(amount))
    and @sums.tax == amounts.sum(amount => prices.charged_on(amount, :tax))
    and @sums.costs == amounts.sum(amount => prices.charged_on(amount, :cost))
    and @sums.agent == amounts.sum(amount => prices.kept_on(amount, :agent))
    and @sums.supervisor == amounts.sum(amount => prices.kept_on(amount, :supervisor))
    and @sums.margin == amounts.sum(amount => prices.kept_on(amount, :company))
    and @at_a_loss == amounts.count(amount => prices.kept_on(amount, :company) < 0)
}

fn total_under(prices: Schedule, amounts: [Amount]) -> Total {
  claim result.is_of(prices, amounts)

  var sums = Sums {}, at_a_loss = 0
  for amount in amounts {
    withdrawal = prices.price(amount)
    sums.add(withdrawal)
    if withdrawal.margin < 0 { at_a_loss += 1 }
  }

  Total { sums, at_a_loss }
}

pub data Totals { counted: Int, left_out: Int, current: Total, proposed: Total }

// A withdrawal is left out of both totals unless both schedules cover it.
pub fn add_up(prices: Comparison, amounts: [Amount]) -> Totals {
  spec shared = amounts.filter(amount => prices.compares(amount))
  claim result.counted == shared.size
  claim result.left_out == amounts.count(amount => not prices.compares(amount))
  claim result.current.is_of(prices.current, shared)
    and result.proposed.is_of(prices.proposed, shared)

  // No withdrawal is lost or counted twice.
  claim result.counted + result.left_out == amounts.size

  compared = amounts.filter(amount => prices.first <= amount <= prices.last)
  Totals {
    counted: compared.size,
    left_out: amounts.size - compared.size,
    current: total_under(prices.current, compared),
    proposed: total_under(prices.proposed, compared),
  }
}
