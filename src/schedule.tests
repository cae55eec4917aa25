import ./formula { Formula }
import ./tariff { Band }

fn everywhere(formula: Formula) -> Tariff {
  Tariff([Band { first: 1, last: 100_000, formula, line: 1 }], 1, 100_000)
}

fn charge_of(kind: Kind, formula: Formula, payer: Party = :company) -> Charge {
  Charge { kind, title: kind.name, payer, tariff: everywhere(formula) }
}

fn with_fee_of_100(charges: List<Charge>) -> Schedule {
  Schedule(1, 100_000, everywhere(Formula { flat: 100 }), charges)
}

test "each percentage is taken of the figure that it names" {
  schedule = with_fee_of_100([
    charge_of(:tax, Formula { rate: 7.5, base: :included_in_fee }),
    charge_of(:tax, Formula { rate: 1, base: :fee }),
    charge_of(:cost, Formula { rate: 0.5, base: :amount }),
    charge_of(:cost, Formula { rate: 10, base: :fee_after_tax }),
    charge_of(:agent_commission, Formula { rate: 50, base: :net_fee }),
    charge_of(:supervisor_commission, Formula { rate: 10, base: :agent_commission }),
  ])

  var sums = List<Money>()
  breakdown = schedule.itemize(5000, (_, sum) => sums.push(sum))
  expect sums == [6.98, 1, 25, 9.20, 28.91, 2.89]
  expect breakdown == Breakdown {
    fee: 100,
    tax: 7.98,
    costs: 34.20,
    agent: 28.91,
    supervisor: 2.89,
    margin: 26.02,
  }
}

type TaxBase = Base where it is :amount | :fee | :included_in_fee

// This goes the other way from the code: it starts from an untaxed price, and adds the taxes on.
test "included taxes are all due on one untaxed price" (drawn: [(Formula, TaxBase)], size: u8) {
  taxes = each(drawn, drawn.reversed()).map(((formula, base)) => Formula { ..formula, base })

  // Any percentage of a multiple of ₦10,000 is a whole number of kobo.
  untaxed = Money(10_000 * Int(size))
  var fee = untaxed
  for tax in taxes {
    if tax.base is :included_in_fee { fee += Formula { rate: tax.rate }.apply(untaxed) }
  }

  charges = taxes.map(tax => charge_of(:tax, tax))
  var sums = List<Money>()
  _ = Schedule(1, 100_000, everywhere(Formula { flat: fee }), charges)
    .itemize(5000, (_, sum) => sums.push(sum))
  expect sums == taxes.map(tax => match tax.base {
    :included_in_fee => Formula { ..tax, base: :amount }.apply(untaxed)
    :fee => tax.apply(fee)
    else => tax.apply(5000)
  })
}

test "both commissions share the same net fee, which leaves out the agent's own costs" {
  schedule = with_fee_of_100([
    charge_of(:cost, Formula { flat: 20 }),
    charge_of(:cost, Formula { flat: 45 }, payer: :agent),
    charge_of(:agent_commission, Formula { rate: 50, base: :net_fee }),
    charge_of(:supervisor_commission, Formula { rate: 10, base: :net_fee }),
  ])

  expect schedule.price(1)
    == Breakdown { fee: 100, costs: 65, agent: -5, supervisor: 8, margin: 32 }
}

test "a supervisor who pays the agent can lose money" {
  schedule = with_fee_of_100([
    charge_of(:agent_commission, Formula { flat: 60 }, payer: :supervisor),
    charge_of(:supervisor_commission, Formula { rate: 50, base: :fee }),
  ])

  expect Party.all.map(party => schedule.price(1).kept_by(party)) == [50, 60, -10]
}

test "when costs are more than the fee, the company bears all of the loss" {
  schedule = with_fee_of_100([
    charge_of(:cost, Formula { flat: 130 }),
    charge_of(:agent_commission, Formula { rate: 50, base: :net_fee }),
  ])

  expect schedule.price(1) == Breakdown { fee: 100, costs: 130, margin: -30 }
}
