// A fee that equals its parts, for one withdrawal, a total, an average or a change in one of those.
import ./schedule { Breakdown }

// The figures are in kobo, since enough withdrawals would add up to more than a Money can hold.
pub type Equation {
  pub readonly fee: i128,
  pub readonly tax: i128,
  pub readonly costs: i128,
  pub readonly agent: i128,
  pub readonly supervisor: i128,
  pub readonly margin: i128,
}
  claim @fee == @tax + @costs + @agent + @supervisor + @margin

// The fee is what the parts add up to.
pub fn Equation.new(
  tax: i128 = 0,
  costs: i128 = 0,
  agent: i128 = 0,
  supervisor: i128 = 0,
  margin: i128 = 0,
) -> Equation {
  Equation { fee: tax + costs + agent + supervisor + margin, tax, costs, agent, supervisor, margin }
}

pub fn Equation.of(withdrawal: Breakdown) -> Equation {
  claim result.fee == withdrawal.fee.units
    and result.tax == withdrawal.tax.units
    and result.costs == withdrawal.costs.units
    and result.agent == withdrawal.agent.units
    and result.supervisor == withdrawal.supervisor.units
    and result.margin == withdrawal.margin.units

  var equation = Equation()
  equation.add(withdrawal)
  equation
}

pub fn Equation.add(edit self, withdrawal: Breakdown) {
  @fee += withdrawal.fee.units
  @tax += withdrawal.tax.units
  @costs += withdrawal.costs.units
  @agent += withdrawal.agent.units
  @supervisor += withdrawal.supervisor.units
  @margin += withdrawal.margin.units
}

pub fn Equation.change_to(self, now: Equation) -> Equation {
  claim @fee + result.fee == now.fee
    and @tax + result.tax == now.tax
    and @costs + result.costs == now.costs
    and @agent + result.agent == now.agent
    and @supervisor + result.supervisor == now.supervisor
    and @margin + result.margin == now.margin

  Equation {
    fee: now.fee - @fee,
    tax: now.tax - @tax,
    costs: now.costs - @costs,
    agent: now.agent - @agent,
    supervisor: now.supervisor - @supervisor,
    margin: now.margin - @margin,
  }
}
