// What a change of prices comes to on real withdrawals.
import ./comparison { Comparison }
import ./money { Amount }
import ./schedule { Breakdown, Schedule }

// Fees and their parts, in kobo. Enough withdrawals would add up to more than a Money can hold.
pub type Equation {
  pub readonly fee: i128 = 0,
  pub readonly tax: i128 = 0,
  pub readonly costs: i128 = 0,
  pub readonly agent: i128 = 0,
  pub readonly supervisor: i128 = 0,
  pub readonly margin: i128 = 0,
}
  claim @fee == @tax + @costs + @agent + @supervisor + @margin

pub fn Equation.of(withdrawal: Breakdown) -> Equation {
  claim result.fee == withdrawal.fee.units
    and result.tax == withdrawal.tax.units
    and result.costs == withdrawal.costs.units
    and result.agent == withdrawal.agent.units
    and result.supervisor == withdrawal.supervisor.units
    and result.margin == withdrawal.margin.units

  var equation = Equation {}
  equation.add(withdrawal)
  equation
}

fn Equation.add(edit self, withdrawal: Breakdown) {
  @fee += withdrawal.fee.units
  @tax += withdrawal.tax.units
  @costs += withdrawal.costs.units
  @agent += withdrawal.agent.units
  @supervisor += withdrawal.supervisor.units
  @margin += withdrawal.margin.units
}

pub fn Equation.change_to(self, now: Equation) -> Equation {
  claim @fee + result.fee == now.fee
    and @tax + result.tax == now.tax
    and @costs + result.costs == now.costs
    and @agent + result.agent == now.agent
    and @supervisor + result.supervisor == now.supervisor
    and @margin + result.margin == now.margin

  Equation {
    fee: now.fee - @fee,
    tax: now.tax - @tax,
    costs: now.costs - @costs,
    agent: now.agent - @agent,
    supervisor: now.supervisor - @supervisor,
    margin: now.margin - @margin,
  }
}

// `total / count` to the nearest whole number, with a half going away from zero.
spec fn nearest(total: Int, count: Int) -> Int {
  require count >= 1

  if total >= 0 { (2 * total + count) / (2 * count) } else { -((count - 2 * total) / (2 * count)) }
}

spec fn distance(a: Int, b: Int) -> Int { max(a - b, b - a) }

spec fn is_within_a_kobo(average: Int, total: Int, count: Int) -> Bool {
  (average - 1) * count < total < (average + 1) * count
}

// `remainder` is what's left of the total once each withdrawal has had `kobo`. It may be negative.
data Quotient { kobo: i128, remainder: i128 }

fn divide(total: i128, count: Int) -> Quotient {
  require count >= 1
  claim result.kobo == nearest(total, count)
  claim result.kobo * count + result.remainder == total and 2 * result.remainder.abs() <= count

  kobo = total.div_round(count, :half_up) else never
  Quotient { kobo, remainder: total - kobo * count }
}

// Rounds parts the other way until they add up to the fee, starting with the closest to doing so.
fn balanced(rounded: [Quotient; 5], fee: Quotient, count: Int) -> [Quotient; 5] {
  spec missing = fee.kobo - rounded.sum(part => part.kobo)
  proved require count >= 1 and 2 * distance(fee.remainder, 0) <= count
  proved require every part in rounded { -count < part.remainder < count }
  proved require rounded.sum(part => part.remainder) == missing * count + fee.remainder
  claim terminates
  claim result.sum(part => part.kobo) == fee.kobo
  claim every at in 0..5 { result[at].has_moved_from(rounded[at], missing, count) }

  var parts = rounded
  var left = fee.kobo - parts.sum(part => part.kobo)
  while left != 0 {
    invariant every at in 0..5 { parts[at].has_moved_from(rounded[at], missing, count) }
    invariant min(missing, 0) <= left <= max(missing, 0)
    invariant parts.sum(part => part.kobo) + left == fee.kobo
    invariant parts.sum(part => part.remainder) == left * count + fee.remainder
    decreases left.abs()

    step = left.sign()
    closest = parts.find_max_by(part => step * part.remainder) else never

    // The remainders lean the way that the parts have to go, so the closest stays within a kobo.
    prove if left > 0 {
      parts.sum(part => part.remainder) > 0
    } else {
      parts.sum(part => part.remainder) < 0
    }

    prove if left > 0 { parts[closest].remainder > 0 } else { parts[closest].remainder < 0 }
    parts[closest].kobo += step
    parts[closest].remainder -= step * count
    left -= step
  }

  parts
}

spec fn Quotient.has_moved_from(self, was: Quotient, direction: Int, count: Int) -> Bool {
  @kobo * count + @remainder == was.kobo * count + was.remainder
    and -count < @remainder < count
    and if direction > 0 { @kobo >= was.kobo } else { @kobo <= was.kobo }
}

// The average of `count` withdrawals. Each figure is the nearest kobo, unless the parts would then
// miss the fee. In that case, the parts that were closest to rounding the other way do so.
pub fn Equation.average(self, count: Int) -> Equation {
  require count >= 1
  claim result.fee == nearest(@fee, count)

  // The parts move from the nearest kobo by no more in all than it takes to add up to the fee.
  spec missing = nearest(@fee, count)
    - nearest(@tax, count)
    - nearest(@costs, count)
    - nearest(@agent, count)
    - nearest(@supervisor, count)
    - nearest(@margin, count)
  claim distance(result.tax, nearest(@tax, count))
      + distance(result.costs, nearest(@costs, count))
      + distance(result.agent, nearest(@agent, count))
      + distance(result.supervisor, nearest(@supervisor, count))
      + distance(result.margin, nearest(@margin, count))
    == distance(missing, 0)

  claim is_within_a_kobo(result.fee, @fee, count)
    and is_within_a_kobo(result.tax, @tax, count)
    and is_within_a_kobo(result.costs, @costs, count)
    and is_within_a_kobo(result.agent, @agent, count)
    and is_within_a_kobo(result.supervisor, @supervisor, count)
    and is_within_a_kobo(result.margin, @margin, count)

  fee = divide(@fee, count)
  parts = [
    divide(@margin, count),  // This comes first, so that it gives way in a tie.
    divide(@supervisor, count),
    divide(@agent, count),
    divide(@costs, count),
    divide(@tax, count),
  ]

  [margin, supervisor, agent, costs, tax] = balanced(parts, fee, count)
  Equation {
    fee: fee.kobo,
    tax: tax.kobo,
    costs: costs.kobo,
    agent: agent.kobo,
    supervisor: supervisor.kobo,
    margin: margin.kobo,
  }
}

// Some withdrawals under one schedule. `at_a_loss` counts those on which the company loses money.
pub data Tally { total: Equation, at_a_loss: Int }

// Whether each of `amounts` is counted once, and is priced and rounded alone.
spec fn Tally.is_of(self, prices: Schedule, amounts: [Amount]) -> Bool {
  @total.fee == amounts.sum(amount => prices.fee_on(amount))
    and @total.tax == amounts.sum(amount => prices.charged_on(amount, :tax))
    and @total.costs == amounts.sum(amount => prices.charged_on(amount, :cost))
    and @total.agent == amounts.sum(amount => prices.kept_on(amount, :agent))
    and @total.supervisor == amounts.sum(amount => prices.kept_on(amount, :supervisor))
    and @total.margin == amounts.sum(amount => prices.kept_on(amount, :company))
    and @at_a_loss == amounts.count(amount => prices.kept_on(amount, :company) < 0)
}

fn tally_under(prices: Schedule, amounts: [Amount]) -> Tally {
  claim result.is_of(prices, amounts)

  var total = Equation {}, at_a_loss = 0
  for amount in amounts {
    withdrawal = prices.price(amount)
    total.add(withdrawal)
    if withdrawal.margin < 0 { at_a_loss += 1 }
  }

  Tally { total, at_a_loss }
}

pub data Totals { counted: Int, left_out: Int, current: Tally, proposed: Tally }

// A withdrawal is left out of both totals unless both schedules cover it.
pub fn add_up(prices: Comparison, amounts: [Amount]) -> Totals {
  spec shared = amounts.filter(amount => prices.compares(amount))
  claim result.counted == shared.size
  claim result.left_out == amounts.count(amount => not prices.compares(amount))
  claim result.current.is_of(prices.current, shared)
    and result.proposed.is_of(prices.proposed, shared)

  // No withdrawal is lost or counted twice.
  claim result.counted + result.left_out == amounts.size

  compared = amounts.filter(amount => prices.first <= amount <= prices.last)
  Totals {
    counted: compared.size,
    left_out: amounts.size - compared.size,
    current: tally_under(prices.current, compared),
    proposed: tally_under(prices.proposed, compared),
  }
}
