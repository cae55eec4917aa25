// How one charge is worked out: a flat part plus a percentage, rounded once, and then held between
// a minimum and a cap.
import ./money { FourPlaces, Money, Percent, Price }

// What a percentage is taken of, and how a schedule says so.
pub table Base     | phrase: Str {
  amount           | "of amount"
  fee              | "of fee"
  included_in_fee  | "included in fee"
  fee_after_tax    | "of fee after tax"
  net_fee          | "of net fee"
  agent_commission | "of agent commission"
}

pub type Rounding = up | down | nearest
pub type Step = Price where it > 0

pub data Formula {
  flat: Price = 0,
  rate: Percent = 0,
  base: Base = :amount,
  rounding: Rounding = :nearest,
  step: Step = 0.01,
  minimum: Price = 0,
  cap: Price? = none,
}

const hundred_percent = 1_000_000  // In a Percent's units.

spec fn is_rounded(rounded: Int, numerator: Int, denominator: Int, rounding: Rounding) -> Bool {
  match rounding {
    :up => 0 <= rounded * denominator - numerator < denominator
    :down => 0 <= numerator - rounded * denominator < denominator
    :nearest => -denominator < 2 * (rounded * denominator - numerator) <= denominator
  }
}

// Only one number fits that description, and it's the quotient that `due` works out.
proof fn rounded_is_quotient(rounded: Int, numerator: Int, denominator: Int, rounding: Rounding) {
  require numerator >= 0, denominator > 0, is_rounded(rounded, numerator, denominator, rounding)
  claim rounded == match rounding {
    :up => (numerator + denominator - 1) / denominator
    :down => numerator / denominator
    :nearest => (2 * numerator + denominator) / (2 * denominator)
  }
}

// Rounds `numerator / denominator` to a whole number. A half goes up.
fn round_ratio(numerator: Int, denominator: Int, rounding: Rounding) -> Int {
  require numerator >= 0, denominator > 0
  claim result >= 0
  claim is_rounded(result, numerator, denominator, rounding)

  whole = numerator / denominator
  rest = numerator % denominator
  goes_up = match rounding {
    :up => rest > 0
    :down => false
    :nearest => rest >= denominator - rest
  }

  if goes_up { whole + 1 } else { whole }
}

// Returns `numerator / denominator` in quarters. Anything between two halves counts as the quarter
// between them, which rounds the same way, since rounding only turns at a whole or a half.
fn in_quarters(numerator: Int, denominator: Int) -> Int {
  require numerator >= 0, denominator > 0

  halves = 2 * numerator / denominator
  if 2 * numerator % denominator == 0 { 2 * halves } else { 2 * halves + 1 }
}

// What README.md says that a formula comes to. Both `base` and the result are in kobo, and
// `included` is the total of the rates that are included in the fee, in a Percent's units.
pub spec fn due(formula: Formula, base: Int, included: Int) -> Int {
  opaque

  require included >= 0
  claim result >= 0

  rate = formula.rate.units
  step = formula.step.units
  whole = Percent(100).units + if formula.base is :included_in_fee { included } else { 0 }
  share = if base > 0 { base * rate } else { 0 }

  // The flat part plus the percentage, as an exact fraction of a step.
  numerator = formula.flat.units * whole + share
  denominator = whole * step
  rounded = step * match formula.rounding {
    :up => (numerator + denominator - 1) / denominator
    :down => numerator / denominator
    :nearest => (2 * numerator + denominator) / (2 * denominator)
  }

  if formula.cap is some(cap) and (rounded > cap.units or formula.minimum > cap) {
    return cap.units
  }

  if rounded < formula.minimum.units { formula.minimum.units } else { rounded }
}

// Rounds the flat part plus `share / whole` kobo to a whole number of steps.
fn Formula.count_steps(self, share: Int, whole: Int) -> Int {
  require share >= 0, whole > 0
  claim result >= 0
  claim is_rounded(result, @flat.units * whole + share, whole * @step.units, @rounding)

  // Enough included taxes would take the products below past 64 bits, and 128 are much slower.
  (parts, per_kobo) = if whole <= 2 * hundred_percent {
    (share, whole)
  } else {
    (in_quarters(share, whole), 4)
  }

  round_ratio(@flat.units * per_kobo + parts, per_kobo * @step.units, @rounding)
}

// What this adds to the total of the rates that are included in the fee.
pub fn Formula.included_rate(self) -> Percent {
  if @base is :included_in_fee { @rate } else { 0 }
}

// `base` is the value of the figure that @base names. `included` is the total of the rates that are
// included in the fee, and only a formula that's one of those needs it.
pub fn Formula.apply(self, base: Money, included: FourPlaces = 0) -> Money {
  require included >= @included_rate()

  // A charge is the exact sum, rounded once as staff asked, and then held to its min and its cap.
  claim result.units == due(self, base.units, included.units)
  claim result >= 0
  claim if @cap is some(cap) { result <= cap }
  claim result >= @minimum or result == @cap
  claim result.units % @step.units == 0 or result == @minimum or result == @cap

  // A fee that includes taxes of 7.5% and 5% is 112.5% of the price that was taxed.
  whole = hundred_percent + if @base is :included_in_fee { included.units } else { 0 }

  // Nobody pays back a share of a loss, so a percentage of less than nothing is nothing.
  share = max(base.units, 0) * @rate.units
  steps = @count_steps(share, whole)
  proof rounded_is_quotient(steps, @flat.units * whole + share, whole * @step.units, @rounding)
  raised = max(Money.units(steps * @step.units), @minimum)
  if @cap is some(cap) { min(raised, cap) } else { raised }
}

// Rounding and caps never make a charge fall as its base rises.
pub proof fn larger_base_is_never_charged_less(
  formula: Formula,
  smaller: Int,
  larger: Int,
  included: Int,
) {
  require smaller <= larger, included >= 0
  claim due(formula, smaller, included) <= due(formula, larger, included)
}

// A share that's rounded down never comes to more than there is to share.
pub proof fn share_rounded_down_fits(formula: Formula, base: Int, included: Int) {
  require formula.flat == 0, formula.minimum == 0, formula.rounding is :down, base >= 0
  require included >= 0
  claim due(formula, base, included) <= base
}

// However many taxes a fee includes, their shares never come to more than the fee if they're
// rounded down.
pub proof fn included_taxes_fit(taxes: [Formula], fee: Int) {
  require fee >= 0
  require every tax in taxes {
    tax.base is :included_in_fee and tax.flat == 0 and tax.minimum == 0 and tax.rounding is :down
  }

  spec included = taxes.sum(tax => tax.rate.units)
  claim taxes.sum(tax => due(tax, fee, included)) <= fee

  // Each tax takes at most `rate / whole` of the fee, and the rates add up to less than `whole`.
  spec whole = hundred_percent + included
  sum_le(taxes, tax => whole * due(tax, fee, included), tax => fee * tax.rate.units)
}
