// A fee schedule, and where the fee on one withdrawal goes.
import ./formula { Base, due }
import ./money { Amount, FourPlaces, Money }
import ./tariff { Tariff }

part proofs/schedule

pub type Party = company | agent | supervisor

// The customer, who pays the fee, and the parties who share it.
pub table Stakeholder | party: Party? {
  customer            | none
  company             | :company
  agent               | :agent
  supervisor          | :supervisor
}

// Charges are worked out in this order, so that each one's base is complete before it's used.
pub type Kind = tax | cost | agent_commission | supervisor_commission

pub table can_use(kind: Kind, base: Base) -> Bool {
  _                      | :amount or :fee   => true
  :tax                   | :included_in_fee  => true
  :tax                   | _                 => false
  _                      | :fee_after_tax    => true
  :cost                  | _                 => false
  _                      | :net_fee          => true
  :supervisor_commission | :agent_commission => true
  _                      | _                 => false
}

pub table may_pay(kind: Kind, payer: Party) -> Bool {
  :tax                   | :company    => true
  :tax                   | _           => false
  :agent_commission      | :agent      => false
  :supervisor_commission | :supervisor => false
  _                      | _           => true
}

// Something that's paid out of the fee.
pub data Charge { kind: Kind, title: Text, payer: Party = :company, tariff: Tariff }

pub spec fn Charge.is_allowed(self) -> Bool {
  may_pay(@kind, @payer) and every band in @tariff.bands { can_use(@kind, band.formula.base) }
}

pub type Schedule {
  pub readonly minimum: Amount,
  pub readonly limit: Amount,
  pub readonly fee: Tariff,
  pub readonly charges: List<Charge>,
}
  claim @minimum <= @limit
  // The fee and each charge have a band for every amount that can be withdrawn.
  claim @fee.covers(@minimum, @limit)
  claim every charge in @charges { charge.tariff.covers(@minimum, @limit) }
  // No percentage is of a figure that depends on it, and each charge has a payer who may pay it.
  claim every band in @fee.bands { band.formula.base is :amount }
  claim every charge in @charges { charge.is_allowed() }
  // The charges are in the order in which they're worked out.
  claim every i in 0..@charges.size, j in 0..i { Int(@charges[j].kind) <= Int(@charges[i].kind) }

// The charges may be in any order.
pub fn Schedule.new(minimum: Amount, limit: Amount, fee: Tariff, charges: [Charge]) -> Schedule {
  proved require minimum <= limit, fee.covers(minimum, limit)
  proved require every band in fee.bands { band.formula.base is :amount }
  proved require every charge in charges {
    charge.tariff.covers(minimum, limit) and charge.is_allowed()
  }

  claim result.minimum == minimum and result.limit == limit and result.fee == fee
  claim is_permutation(result.charges, charges)

  Schedule { minimum, limit, fee, charges: charges.sorted_by(charge => Int(charge.kind)) }
}

// `agent`, `supervisor` and `margin` are what each party keeps, after all that it pays for.
pub type Breakdown {
  pub readonly fee: Money,
  pub readonly tax: Money = 0,
  pub readonly costs: Money = 0,
  pub readonly agent: Money = 0,
  pub readonly supervisor: Money = 0,
  pub readonly margin: Money,
}
  claim @fee == @tax + @costs + @agent + @supervisor + @margin

pub fn Breakdown.kept_by(self, party: Party) -> Money {
  match party {
    :company => @margin
    :agent => @agent
    :supervisor => @supervisor
  }
}

// How much better off the withdrawal leaves someone, so the customer's is the fee with a minus.
pub fn Breakdown.stake_of(self, who: Stakeholder) -> Money {
  if who.party is some(party) { @kept_by(party) } else { -@fee }
}

fn Breakdown.pay(edit self, kind: Kind, payer: Party, sum: Money) {
  match payer {
    :company => @margin -= sum
    :agent => @agent -= sum
    :supervisor => @supervisor -= sum
  }

  match kind {
    :tax => @tax += sum
    :cost => @costs += sum
    :agent_commission => @agent += sum
    :supervisor_commission => @supervisor += sum
  }
}

// All that a percentage can depend on. `amount` is in naira, `included` is the total of the rates
// that are included in the fee, in a Percent's units, and the rest are in kobo.
spec data Figures {
  amount: Int,
  included: Int,
  fee: Int,
  tax: Int,
  company_costs: Int,
  agent_commission: Int,
} where included >= 0

// A rate counts only on the amounts whose band is included in the fee.
spec fn rate_included(tariff: Tariff, amount: Int) -> Int {
  claim result >= 0

  band = tariff.bands.first_where(band => band.first <= amount <= band.last) else return 0
  if band.formula.base is :included_in_fee { band.formula.rate.units } else { 0 }
}

spec fn total_included(charges: [Charge], amount: Int) -> Int {
  charges.sum(charge => if charge.kind is :tax { rate_included(charge.tariff, amount) } else { 0 })
}

// What README.md says that the fee or a charge comes to.
spec fn charged(tariff: Tariff, known: Figures) -> Int {
  claim result >= 0

  band = tariff.bands.first_where(band => band.first <= known.amount <= band.last) else return 0
  base = match band.formula.base {
    :amount => 100 * known.amount
    :fee | :included_in_fee => known.fee
    :fee_after_tax => known.fee - known.tax
    :net_fee => known.fee - known.tax - known.company_costs
    :agent_commission => known.agent_commission
  }

  due(band.formula, base, known.included)
}

spec fn total_of(charges: [Charge], kind: Kind, known: Figures) -> Int {
  charges.sum(charge => if charge.kind == kind { charged(charge.tariff, known) } else { 0 })
}

spec fn paid_by(charges: [Charge], party: Party, known: Figures) -> Int {
  charges.sum(charge => if charge.payer == party { charged(charge.tariff, known) } else { 0 })
}

spec fn paid_to(charges: [Charge], party: Party, known: Figures) -> Int {
  match party {
    :company => known.fee
    :agent => total_of(charges, :agent_commission, known)
    :supervisor => total_of(charges, :supervisor_commission, known)
  }
}

spec fn company_costs(charges: [Charge], known: Figures) -> Int {
  charges.sum(charge => {
    if charge.kind is :cost and charge.payer is :company {
      charged(charge.tariff, known)
    } else {
      0
    }
  })
}

// Each figure comes from the whole list of charges, whatever their order.
spec fn figures(prices: Schedule, amount: Int) -> Figures {
  opaque

  included = total_included(prices.charges, amount)
  var known = Figures { amount, included, fee: 0, tax: 0, company_costs: 0, agent_commission: 0 }
  known.fee = charged(prices.fee, known)
  known.tax = total_of(prices.charges, :tax, known)
  known.company_costs = company_costs(prices.charges, known)
  known.agent_commission = total_of(prices.charges, :agent_commission, known)
  known
}

// These give a withdrawal's figures in kobo, for claims. Unlike `price`, they can't overflow.
pub spec fn Schedule.fee_on(self, amount: Int) -> Int {
  opaque

  figures(self, amount).fee
}

pub spec fn Schedule.charged_on(self, amount: Int, kind: Kind) -> Int {
  opaque

  total_of(@charges, kind, figures(self, amount))
}

pub spec fn Schedule.kept_on(self, amount: Int, party: Party) -> Int {
  opaque

  known = figures(self, amount)
  paid_to(@charges, party, known) - paid_by(@charges, party, known)
}

// Whether each of `charges` is counted once, under its own kind, and is taken from its own payer.
spec fn Breakdown.accounts_for(self, charges: [Charge], known: Figures) -> Bool {
  @fee.units == known.fee
    and @tax.units == total_of(charges, :tax, known)
    and @costs.units == total_of(charges, :cost, known)
    and @agent.units == paid_to(charges, :agent, known) - paid_by(charges, :agent, known)
    and @supervisor.units
      == paid_to(charges, :supervisor, known) - paid_by(charges, :supervisor, known)
    and @margin.units == paid_to(charges, :company, known) - paid_by(charges, :company, known)
}

// The total of the rates of the taxes that are included in the fee on this amount.
fn Schedule.included_rates(self, amount: Int) -> FourPlaces {
  proved require @minimum <= amount <= @limit
  claim result.units == total_included(@charges, amount)

  var total: FourPlaces = 0
  for charge in @charges {
    if charge.kind is :tax { total += charge.tariff.formula_at(amount).included_rate() }
  }

  total
}

// Prices a withdrawal, and passes each charge to `on_charge` with what it comes to.
pub fn Schedule.itemize(self, amount: Int, on_charge: fn(Charge, Money)) -> Breakdown {
  require @minimum <= amount <= @limit
  spec known = figures(self, amount)
  claim result.accounts_for(@charges, known)

  // The customer is never paid to withdraw, and no tax or cost is a source of income.
  claim result.fee >= 0 and result.tax >= 0 and result.costs >= 0

  proof figures_are_settled(self, amount)
  fee = @fee.formula_at(amount).apply(Money(amount))
  included = @included_rates(amount)
  var breakdown = Breakdown { fee, margin: fee }, net_fee = fee, agent_commission: Money = 0
  for at, charge in @charges {
    invariant breakdown.accounts_for(@charges[..at], known)
    invariant net_fee.units
      == known.fee - breakdown.tax.units - company_costs(@charges[..at], known)
    invariant if @charges[..at].all(done => done.kind is :tax | :cost) {
      net_fee == breakdown.margin
    }

    invariant agent_commission.units == total_of(@charges[..at], :agent_commission, known)

    proof earlier_kinds_are_done(self, at, known)
    formula = charge.tariff.formula_at(amount)
    base = match formula.base {
      :amount => Money(amount)
      :fee | :included_in_fee => fee
      :fee_after_tax => fee - breakdown.tax
      :net_fee => net_fee
      :agent_commission => agent_commission
    }

    sum = formula.apply(base, included)
    prove sum.units == charged(charge.tariff, known)
    breakdown.pay(charge.kind, charge.payer, sum)
    on_charge(charge, sum)
    match charge.kind {
      :tax | :cost => net_fee = breakdown.margin
      :agent_commission => agent_commission += sum
      :supervisor_commission => {}
    }
  }

  breakdown
}

pub fn Schedule.price(self, amount: Int) -> Breakdown {
  spec known = figures(self, amount)
  claim result.accounts_for(@charges, known)
  claim every party: Party {
    result.kept_by(party).units == paid_to(@charges, party, known) - paid_by(@charges, party, known)
  }

  claim result.fee.units == @fee_on(amount)
    and result.tax.units == @charged_on(amount, :tax)
    and result.costs.units == @charged_on(amount, :cost)
    and result.agent.units == @kept_on(amount, :agent)
    and result.supervisor.units == @kept_on(amount, :supervisor)
    and result.margin.units == @kept_on(amount, :company)

  // Nobody loses money unless the schedule has them pay for something.
  claim every party: Party {
    result.kept_by(party) >= 0 or @charges.any(charge => charge.payer == party)
  }

  @itemize(amount, (_, _) => {})
}

// The order in which the taxes and the other charges are listed changes no figure.
pub proof fn order_changes_nothing(one: Schedule, other: Schedule, amount: Int) {
  require one.fee == other.fee, is_permutation(one.charges, other.charges)
  claim every charge in one.charges {
    charged(charge.tariff, figures(one, amount)) == charged(charge.tariff, figures(other, amount))
  }

  claim if one.price(amount) returns first {
    if other.price(amount) returns second { first == second }
  }

  prove figures(one, amount) == figures(other, amount)
}
