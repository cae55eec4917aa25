// What a change of prices comes to on real withdrawals.
import ./comparison { Comparison }
import ./money { Amount }
import ./schedule { Breakdown, Schedule }

// Fees and their parts, in kobo. Enough withdrawals would add up to more than a Money can hold.
pub type Sums {
  pub readonly fee: i128 = 0,
  pub readonly tax: i128 = 0,
  pub readonly costs: i128 = 0,
  pub readonly agent: i128 = 0,
  pub readonly supervisor: i128 = 0,
  pub readonly margin: i128 = 0,
}
  claim @fee == @tax + @costs + @agent + @supervisor + @margin

pub fn Sums.of(withdrawal: Breakdown) -> Sums {
  var sums = Sums {}
  sums.add(withdrawal)
  sums
}

fn Sums.add(edit self, withdrawal: Breakdown) {
  @fee += withdrawal.fee.units
  @tax += withdrawal.tax.units
  @costs += withdrawal.costs.units
  @agent += withdrawal.agent.units
  @supervisor += withdrawal.supervisor.units
  @margin += withdrawal.margin.units
}

// Some withdrawals under one schedule. `at_a_loss` counts those on which the company loses money.
pub data Total { sums: Sums, at_a_loss: Int }

// Each withdrawal is priced and rounded alone.
fn total_under(prices: Schedule, amounts: [Amount]) -> Total {
  var sums = Sums {}, at_a_loss = 0
  for amount in amounts {
    withdrawal = prices.price(amount)
    sums.add(withdrawal)
    if withdrawal.margin < 0 { at_a_loss += 1 }
  }

  Total { sums, at_a_loss }
}

pub data Totals { counted: Int, left_out: Int, current: Total, proposed: Total }

// A withdrawal is left out of both totals unless both schedules cover it.
pub fn add_up(prices: Comparison, amounts: [Amount]) -> Totals {
  compared = amounts.filter(amount => prices.first <= amount <= prices.last)
  Totals {
    counted: compared.size,
    left_out: amounts.size - compared.size,
    current: total_under(prices.current, compared),
    proposed: total_under(prices.proposed, compared),
  }
}

pub fn Totals.change(self) -> Sums {
  was = @current.sums
  now = @proposed.sums
  Sums {
    fee: now.fee - was.fee,
    tax: now.tax - was.tax,
    costs: now.costs - was.costs,
    agent: now.agent - was.agent,
    supervisor: now.supervisor - was.supervisor,
    margin: now.margin - was.margin,
  }
}
