// What `check` prints, and its verdict.
import server/scenarios { CommandResult }
import ../main { run_on, two_included_taxes }

const no_warnings = """
  Losses for the company: none

  Losses for the agent: none

  Losses for the supervisor: none

  Jumps of more than ₦5.00 for one more naira: none

  Splits that cost the customer less: none

  Splits that earn the agent more: none

  """

// Each ₦10 has a range of losses, and the last range is the worst.
const seven_losses = """
  limit: 69
  fee: 100% of amount, round down to 10
  cost switch: 100% of amount
  commission agent
    up to 60: 0
    from 61: 1
  """

const seven_overpayments = """
  minimum: 100
  limit: 169
  fee: 10
  commission agent
    up to 104: 11
    105 to 109: 10
    110 to 114: 12
    115 to 119: 10
    120 to 124: 11
    125 to 129: 10
    130 to 134: 13
    135 to 139: 10
    140 to 144: 11
    145 to 149: 10
    150 to 154: 11
    155 to 159: 10
    160 to 164: 12
    from 165: 10
  """

test "check passes a sound schedule" with scenarios {
  stdout = "Examined every whole-naira amount from ₦1 to ₦1,000.\n\n{no_warnings}"
  run_on("limit: 1,000\nfee: 1% of amount\ncommission agent: 0", "check prices", got => {
    expect got == CommandResult { stdout }
  })
}

test "two included taxes don't bring a warning of a loss that isn't there" with scenarios {
  stdout = "Examined every whole-naira amount from ₦100 to ₦150.\n\n{no_warnings}"
  run_on(two_included_taxes, "check prices", got => { expect got == CommandResult { stdout } })
}

test "check warns of every kind of problem, each in its own section" with scenarios {
  prices = """
    minimum: 1000
    limit: 2,001
    fee
      up to 1,500: 40
      1,501 to 2,000: 90
      from 2,001: 120
    tax VAT: 7.5% included in fee
    cost switch: 1% of amount
    cost cash paid by agent: 1.5% of amount
    cost visits paid by supervisor
      up to 1,199: 0
      from 1,200: 5
    commission agent: 20
    commission supervisor: 10% of fee
    """
  stdout = """
    Examined every whole-naira amount from ₦1,000 to ₦2,001.

    Losses for the company: 179 amounts in 1 range
      ₦1,322 to ₦1,500: at ₦1,500 the company loses ₦1.79
        fee ₦40.00 = tax ₦2.79 + costs ₦42.50 + agent -₦2.50 + supervisor -₦1.00 + margin -₦1.79

    Losses for the agent: 668 amounts in 1 range
      ₦1,334 to ₦2,001: at ₦2,001 the agent loses ₦10.02
        fee ₦120.00 = tax ₦8.37 + costs ₦55.03 + agent -₦10.02 + supervisor ₦7.00 + margin ₦59.62

    Losses for the supervisor: 301 amounts in 1 range
      ₦1,200 to ₦1,500: at ₦1,200 the supervisor loses ₦1.00
        fee ₦40.00 = tax ₦2.79 + costs ₦35.00 + agent ₦2.00 + supervisor -₦1.00 + margin ₦1.21

    Jumps of more than ₦5.00 for one more naira: 2 amounts in 2 ranges
      ₦1,501: from ₦1,500 to ₦1,501 the fee goes ₦40.00 → ₦90.00
        agent goes -₦2.50 → -₦2.52, supervisor goes -₦1.00 → ₦4.00, margin goes -₦1.79 → ₦39.71
      ₦2,001: from ₦2,000 to ₦2,001 the fee goes ₦90.00 → ₦120.00
        agent goes -₦10.00 → -₦10.02, supervisor goes ₦4.00 → ₦7.00, margin goes ₦34.72 → ₦59.62

    Splits that cost the customer less: 2 amounts in 1 range
      ₦2,000 to ₦2,001: ₦2,001 as ₦1,001 + ₦1,000 saves ₦40.00
        the fees are ₦40.00 + ₦40.00 = ₦80.00, against ₦120.00 for one withdrawal

    Splits that earn the agent more: 2 amounts in 1 range
      ₦2,000 to ₦2,001: ₦2,000 as ₦1,000 + ₦1,000 earns an extra ₦20.00
        the agent keeps ₦5.00 + ₦5.00 = ₦10.00, against -₦10.00 for one withdrawal

    """
  run_on(prices, "check prices", got => { expect got == CommandResult { exit_code: 1, stdout } })
}

test "a long list is cut down to the worst ranges" with scenarios {
  run_on(seven_losses, "check prices", got => {
    expect got.exit_code == 1
    expect got.stdout.contains("Losses for the company: 63 amounts in 7 ranges\n  ₦1 to ₦9: at ₦9 ")
    expect got.stdout.contains("  ₦61 to ₦69: at ₦69 the company loses ₦10.00\n")
    expect got.stdout.count("company loses") == 5
    expect got.stdout.contains("Not shown: 2 ranges, no worse than these.")
  })
}

test "of ranges that tie for a place in the worst five, the lower are shown" with scenarios {
  stdout = """
    Examined every whole-naira amount from ₦100 to ₦169.

    Losses for the company: 35 amounts in 7 ranges
      ₦100 to ₦104: at ₦100 the company loses ₦1.00
        fee ₦10.00 = tax ₦0.00 + costs ₦0.00 + agent ₦11.00 + supervisor ₦0.00 + margin -₦1.00
      ₦110 to ₦114: at ₦110 the company loses ₦2.00
        fee ₦10.00 = tax ₦0.00 + costs ₦0.00 + agent ₦12.00 + supervisor ₦0.00 + margin -₦2.00
      ₦120 to ₦124: at ₦120 the company loses ₦1.00
        fee ₦10.00 = tax ₦0.00 + costs ₦0.00 + agent ₦11.00 + supervisor ₦0.00 + margin -₦1.00
      ₦130 to ₦134: at ₦130 the company loses ₦3.00
        fee ₦10.00 = tax ₦0.00 + costs ₦0.00 + agent ₦13.00 + supervisor ₦0.00 + margin -₦3.00
      ₦160 to ₦164: at ₦160 the company loses ₦2.00
        fee ₦10.00 = tax ₦0.00 + costs ₦0.00 + agent ₦12.00 + supervisor ₦0.00 + margin -₦2.00
      Not shown: 2 ranges, no worse than these. Add --all to list every range.

    Losses for the agent: none

    Losses for the supervisor: none

    Jumps of more than ₦5.00 for one more naira: none

    Splits that cost the customer less: none

    Splits that earn the agent more: none

    """
  run_on(seven_overpayments, "check prices", got => {
    expect got == CommandResult { exit_code: 1, stdout }
  })
}

test "--all lists every range" with scenarios {
  run_on(seven_losses, "check prices --all", got => {
    expect got.stdout.count("company loses") == 7 and not got.stdout.contains("Not shown")
  })
}

test "--jump says how large a jump is allowed" with scenarios {
  (size, exit_code) = each(("2.49", 1), ("2.50", 0), ("-1", 2))
  prices = "limit: 9\nfee\nup to 5: 3\nfrom 6: 5.50\ncommission agent: 0"
  run_on(prices, "check prices --jump {size}", got => {
    expect Int(got.exit_code) == exit_code
    expect got.stdout.contains("₦6: from ₦5 to ₦6 the fee goes ₦3.00 → ₦5.50\n") == (exit_code == 1)
  })
}

test "--gain says how much a split may gain" with scenarios {
  (gain, exit_code) = each(("1.99", 1), ("2", 0))
  run_on("limit: 9\nfee: 5\ncommission agent: 2", "check prices --gain {gain}", got => {
    expect Int(got.exit_code) == exit_code
    expect got.stdout.contains("₦2 to ₦9: ₦2 as ₦1 + ₦1 earns an extra ₦2.00\n") == (exit_code == 1)
  })
}

test "a tolerance is written like any other sum" with scenarios {
  option = each("--jump", "--gain")
  (sum, exit_code) = each(("1.000", 2), ("1,000", 0), ("₦5", 0))
  run_on("limit: 9\nfee: 5\ncommission agent: 0", "check prices {option} {sum}", got => {
    expect Int(got.exit_code) == exit_code
  })
}

test "--all, --jump and --gain work together, and show in the titles" with scenarios {
  stdout = """
    Examined every whole-naira amount from ₦100 to ₦169.

    Losses for the company: 35 amounts in 7 ranges
      ₦100 to ₦104: at ₦100 the company loses ₦1.00
        fee ₦10.00 = tax ₦0.00 + costs ₦0.00 + agent ₦11.00 + supervisor ₦0.00 + margin -₦1.00
      ₦110 to ₦114: at ₦110 the company loses ₦2.00
        fee ₦10.00 = tax ₦0.00 + costs ₦0.00 + agent ₦12.00 + supervisor ₦0.00 + margin -₦2.00
      ₦120 to ₦124: at ₦120 the company loses ₦1.00
        fee ₦10.00 = tax ₦0.00 + costs ₦0.00 + agent ₦11.00 + supervisor ₦0.00 + margin -₦1.00
      ₦130 to ₦134: at ₦130 the company loses ₦3.00
        fee ₦10.00 = tax ₦0.00 + costs ₦0.00 + agent ₦13.00 + supervisor ₦0.00 + margin -₦3.00
      ₦140 to ₦144: at ₦140 the company loses ₦1.00
        fee ₦10.00 = tax ₦0.00 + costs ₦0.00 + agent ₦11.00 + supervisor ₦0.00 + margin -₦1.00
      ₦150 to ₦154: at ₦150 the company loses ₦1.00
        fee ₦10.00 = tax ₦0.00 + costs ₦0.00 + agent ₦11.00 + supervisor ₦0.00 + margin -₦1.00
      ₦160 to ₦164: at ₦160 the company loses ₦2.00
        fee ₦10.00 = tax ₦0.00 + costs ₦0.00 + agent ₦12.00 + supervisor ₦0.00 + margin -₦2.00

    Losses for the agent: none

    Losses for the supervisor: none

    Jumps of more than ₦2.00 for one more naira: 2 amounts in 2 ranges
      ₦130: from ₦129 to ₦130 the fee stays at ₦10.00
        agent goes ₦10.00 → ₦13.00, supervisor stays at ₦0.00, margin goes ₦0.00 → -₦3.00
      ₦135: from ₦134 to ₦135 the fee stays at ₦10.00
        agent goes ₦13.00 → ₦10.00, supervisor stays at ₦0.00, margin goes -₦3.00 → ₦0.00

    Splits that cost the customer less, by over ₦0.50: none

    Splits that earn the agent more, by over ₦0.50: none

    """
  run_on(seven_overpayments, "check prices --all --jump 2 --gain 0.50", got => {
    expect got == CommandResult { exit_code: 1, stdout }
  })
}
