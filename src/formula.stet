// How one charge is worked out: a flat part plus a percentage, rounded once, and then held between
// a minimum and a cap.
import ./money { Money, Percent, Price }

// What a percentage is taken of, and how a schedule says so.
pub table Base     | phrase: Str {
  amount           | "of amount"
  fee              | "of fee"
  included_in_fee  | "included in fee"
  fee_after_tax    | "of fee after tax"
  net_fee          | "of net fee"
  agent_commission | "of agent commission"
}

pub type Rounding = up | down | nearest
pub type Step = Price where it > 0

pub data Formula {
  flat: Price = 0,
  rate: Percent = 0,
  base: Base = :amount,
  rounding: Rounding = :nearest,
  step: Step = 0.01,
  minimum: Price = 0,
  cap: Price? = none,
}

const hundred_percent = 1_000_000  // In a Percent's units.

// Rounds `numerator / denominator` to a whole number. A half goes up.
fn round_ratio(numerator: Int, denominator: Int, rounding: Rounding) -> Int {
  require numerator >= 0, denominator > 0
  claim result >= 0
  claim match rounding {
    :up => 0 <= result * denominator - numerator < denominator
    :down => 0 <= numerator - result * denominator < denominator
    :nearest => -denominator < 2 * (result * denominator - numerator) <= denominator
  }

  whole = numerator / denominator
  rest = numerator % denominator
  goes_up = match rounding {
    :up => rest > 0
    :down => false
    :nearest => rest >= denominator - rest
  }

  if goes_up { whole + 1 } else { whole }
}

// What README.md says that a formula comes to. Both `base` and the result are in kobo.
pub spec fn due(formula: Formula, base: Int) -> Int {
  opaque

  claim result >= 0

  rate = formula.rate.units
  step = formula.step.units
  whole = Percent(100).units + if formula.base is :included_in_fee { rate } else { 0 }
  share = if base > 0 { base * rate } else { 0 }

  // The flat part plus the percentage, as an exact fraction of a step.
  numerator = formula.flat.units * whole + share
  denominator = whole * step
  rounded = step * match formula.rounding {
    :up => (numerator + denominator - 1) / denominator
    :down => numerator / denominator
    :nearest => (2 * numerator + denominator) / (2 * denominator)
  }

  if formula.cap is some(cap) and (rounded > cap.units or formula.minimum > cap) {
    return cap.units
  }

  if rounded < formula.minimum.units { formula.minimum.units } else { rounded }
}

// `base` is the value of the figure that @base names.
pub fn Formula.apply(self, base: Money) -> Money {
  // A charge is the exact sum, rounded once as staff asked, and then held to its min and its cap.
  claim result.units == due(self, base.units)
  claim result >= 0
  claim if @cap is some(cap) { result <= cap }
  claim result >= @minimum or result == @cap
  claim result.units % @step.units == 0 or result == @minimum or result == @cap

  // A fee that includes 7.5% tax is 107.5% of the price that was taxed.
  whole = hundred_percent + if @base is :included_in_fee { @rate.units } else { 0 }

  // Nobody pays back a share of a loss, so a percentage of less than nothing is nothing.
  exact = @flat.units * whole + max(base.units, 0) * @rate.units
  steps = round_ratio(exact, whole * @step.units, @rounding)
  raised = max(Money.units(steps * @step.units), @minimum)
  if @cap is some(cap) { min(raised, cap) } else { raised }
}

// Rounding and caps never make a charge fall as its base rises.
pub proof fn larger_base_is_never_charged_less(formula: Formula, smaller: Int, larger: Int) {
  require smaller <= larger
  claim due(formula, smaller) <= due(formula, larger)
}

// A share that's rounded down never comes to more than there is to share.
pub proof fn share_rounded_down_fits(formula: Formula, base: Int) {
  require formula.flat == 0, formula.minimum == 0, formula.rounding is :down, base >= 0
  claim due(formula, base) <= base
}
