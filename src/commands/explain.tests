// What `explain` prints.
import server/scenarios { CommandResult }
import ../main { example, run_on, two_included_taxes }

const banded_levy = """
  minimum: 100
  limit: 20,000
  fee: 225
  tax VAT: 7.5% included in fee
  tax state levy
    up to 9,999: 0
    from 10,000: 5% included in fee, cap 8
  tax duty: 2% of fee
  commission agent: 50% of net fee
  """

test "explain lists every charge" with scenarios {
  stdout = """
    Withdrawing ₦10,000
      fee                    ₦150.00  paid by the customer
      tax VAT                 ₦10.47  paid by the company
      cost switch             ₦50.00  paid by the company
      cost transfer levy      ₦50.00  paid by the company
      cost cash handling      ₦20.00  paid by the agent
      commission agent        ₦30.00  paid by the company
      commission supervisor   ₦15.00  paid by the company
      fee ₦150.00 = tax ₦10.47 + costs ₦120.00 + agent ₦10.00 + supervisor ₦15.00 + margin -₦5.47

    """
  run_on(example, "explain prices 10,000", got => { expect got == CommandResult { stdout } })
}

test "explain lists taxes, then costs, then commissions, each with its payer" with scenarios {
  prices = """
    limit: 50,000
    fee: 10 + 1.25% of amount, round up to 5, cap 500
    commission supervisor paid by agent: 12.5% of agent commission, round to nearest 0.50
    commission agent: 45% of net fee, round down to 1
    cost "3G data" paid by supervisor: 1.50
    cost platform: 10% of fee after tax
    tax VAT: 7.5% of fee
    """
  stdout = """
    Withdrawing ₦12,345
      fee                    ₦165.00  paid by the customer
      tax VAT                 ₦12.38  paid by the company
      cost 3G data             ₦1.50  paid by the supervisor
      cost platform           ₦15.26  paid by the company
      commission agent        ₦61.00  paid by the company
      commission supervisor    ₦7.50  paid by the agent
      fee ₦165.00 = tax ₦12.38 + costs ₦16.76 + agent ₦53.50 + supervisor ₦6.00 + margin ₦76.36

    """
  run_on(prices, "explain prices ₦12,345", got => { expect got == CommandResult { stdout } })
}

test "the minimum and the limit may come in either order, and be indented" with scenarios {
  top = each("  limit: 5,000\nminimum: 100", "  minimum: 100\nlimit: 5,000")
  prices = """
    # Proposed prices

    {top}
    fee: 2% of amount
    cost switch: 0.5% of amount, min 20
    commission agent: 50% of fee
    """
  stdout = """
    Withdrawing ₦1,000
      fee               ₦20.00  paid by the customer
      cost switch       ₦20.00  paid by the company
      commission agent  ₦10.00  paid by the company
      fee ₦20.00 = tax ₦0.00 + costs ₦20.00 + agent ₦10.00 + supervisor ₦0.00 + margin -₦10.00

    """
  run_on(prices, "explain prices 1,000", got => { expect got == CommandResult { stdout } })
}

test "two taxes that are included in a fee are due on the same untaxed price" with scenarios {
  stdout = """
    Withdrawing ₦100
      fee               ₦100.00  paid by the customer
      tax VAT             ₦6.67  paid by the company
      tax state levy      ₦4.44  paid by the company
      cost switch        ₦28.50  paid by the company
      commission agent   ₦60.00  paid by the company
      fee ₦100.00 = tax ₦11.11 + costs ₦28.50 + agent ₦60.00 + supervisor ₦0.00 + margin ₦0.39

    """
  run_on(two_included_taxes, "explain prices 100", got => {
    expect got == CommandResult { stdout }
  })
}

test "a tax leaves the others alone where its band isn't included in the fee" with scenarios {
  stdout = """
    Withdrawing ₦9,999
      fee               ₦225.00  paid by the customer
      tax VAT            ₦15.70  paid by the company
      tax state levy      ₦0.00  paid by the company
      tax duty            ₦4.50  paid by the company
      commission agent  ₦102.40  paid by the company
      fee ₦225.00 = tax ₦20.20 + costs ₦0.00 + agent ₦102.40 + supervisor ₦0.00 + margin ₦102.40

    """
  run_on(banded_levy, "explain prices 9,999", got => { expect got == CommandResult { stdout } })
}

test "an included tax's whole rate counts, even where it's capped" with scenarios {
  stdout = """
    Withdrawing ₦10,000
      fee               ₦225.00  paid by the customer
      tax VAT            ₦15.00  paid by the company
      tax state levy      ₦8.00  paid by the company
      tax duty            ₦4.50  paid by the company
      commission agent   ₦98.75  paid by the company
      fee ₦225.00 = tax ₦27.50 + costs ₦0.00 + agent ₦98.75 + supervisor ₦0.00 + margin ₦98.75

    """
  run_on(banded_levy, "explain prices 10,000", got => { expect got == CommandResult { stdout } })
}
