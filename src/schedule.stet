// A fee schedule, and where the fee on one withdrawal goes.
import ./formula { Base }
import ./money { Amount, Money }
import ./tariff { Tariff }

pub type Party = company | agent | supervisor

// Charges are worked out in this order, so that each one's base is complete before it's used.
pub type Kind = tax | cost | agent_commission | supervisor_commission

pub table can_use(kind: Kind, base: Base) -> Bool {
  _                      | :amount or :fee   => true
  :tax                   | :included_in_fee  => true
  :tax                   | _                 => false
  _                      | :fee_after_tax    => true
  :cost                  | _                 => false
  _                      | :net_fee          => true
  :supervisor_commission | :agent_commission => true
  _                      | _                 => false
}

pub table may_pay(kind: Kind, payer: Party) -> Bool {
  :tax                   | :company    => true
  :tax                   | _           => false
  :agent_commission      | :agent      => false
  :supervisor_commission | :supervisor => false
  _                      | _           => true
}

// Something that's paid out of the fee.
pub data Charge { kind: Kind, title: Text, payer: Party = :company, tariff: Tariff }

pub spec fn Charge.is_allowed(self) -> Bool {
  may_pay(@kind, @payer) and every band in @tariff.bands { can_use(@kind, band.formula.base) }
}

pub type Schedule {
  pub readonly minimum: Amount,
  pub readonly limit: Amount,
  pub readonly fee: Tariff,
  pub readonly charges: List<Charge>,
}
  claim @minimum <= @limit
  // The fee and each charge have a band for every amount that can be withdrawn.
  claim @fee.covers(@minimum, @limit)
  claim every charge in @charges { charge.tariff.covers(@minimum, @limit) }
  // No percentage is of a figure that depends on it, and each charge has a payer who may pay it.
  claim every band in @fee.bands { band.formula.base is :amount }
  claim every charge in @charges { charge.is_allowed() }
  // The charges are in the order in which they're worked out.
  claim every i in 0..@charges.size, j in 0..i { Int(@charges[j].kind) <= Int(@charges[i].kind) }

// The charges may be in any order.
pub fn Schedule.new(minimum: Amount, limit: Amount, fee: Tariff, charges: [Charge]) -> Schedule {
  proved require minimum <= limit, fee.covers(minimum, limit)
  proved require every band in fee.bands { band.formula.base is :amount }
  proved require every charge in charges {
    charge.tariff.covers(minimum, limit) and charge.is_allowed()
  }

  claim result.minimum == minimum and result.limit == limit and result.fee == fee
  claim is_permutation(result.charges, charges)

  Schedule { minimum, limit, fee, charges: charges.sorted_by(charge => Int(charge.kind)) }
}

// `agent`, `supervisor` and `margin` are what each party keeps, after all that it pays for.
pub type Breakdown {
  pub readonly fee: Money,
  pub readonly tax: Money = 0,
  pub readonly costs: Money = 0,
  pub readonly agent: Money = 0,
  pub readonly supervisor: Money = 0,
  pub readonly margin: Money,
}
  claim @fee == @tax + @costs + @agent + @supervisor + @margin

pub fn Breakdown.kept_by(self, party: Party) -> Money {
  match party {
    :company => @margin
    :agent => @agent
    :supervisor => @supervisor
  }
}

fn Breakdown.pay(edit self, kind: Kind, payer: Party, sum: Money) {
  match payer {
    :company => @margin -= sum
    :agent => @agent -= sum
    :supervisor => @supervisor -= sum
  }

  match kind {
    :tax => @tax += sum
    :cost => @costs += sum
    :agent_commission => @agent += sum
    :supervisor_commission => @supervisor += sum
  }
}

// Prices a withdrawal, and passes each charge to `on_charge` with what it comes to.
pub fn Schedule.itemize(self, amount: Int, on_charge: fn(Charge, Money)) -> Breakdown {
  require @minimum <= amount <= @limit

  // The customer is never paid to withdraw, and no tax or cost is a source of income.
  claim result.fee >= 0 and result.tax >= 0 and result.costs >= 0

  fee = @fee.formula_at(amount).apply(Money(amount))
  var breakdown = Breakdown { fee, margin: fee }, net_fee = fee, agent_commission: Money = 0
  for charge in @charges {
    formula = charge.tariff.formula_at(amount)
    sum = formula.apply(match formula.base {
      :amount => Money(amount)
      :fee | :included_in_fee => fee
      :fee_after_tax => fee - breakdown.tax
      :net_fee => net_fee
      :agent_commission => agent_commission
    })

    breakdown.pay(charge.kind, charge.payer, sum)
    on_charge(charge, sum)
    match charge.kind {
      :tax | :cost => net_fee = breakdown.margin
      :agent_commission => agent_commission = sum
      :supervisor_commission => {}
    }
  }

  breakdown
}

pub fn Schedule.price(self, amount: Int) -> Breakdown {
  @itemize(amount, (_, _) => {})
}
