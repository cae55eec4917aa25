// The totals that `--withdrawals` adds to a comparison.
import server/scenarios { CommandResult }
import ../main { nothing_new, run_compare_on }

test "a small loss on a common withdrawal shows in the totals" with scenarios {
  current = """
    minimum: 5000
    limit: 10,000
    fee
      up to 5,000: 100
      from 5,001: 200
    tax VAT: 7.5% included in fee
    cost switch: 0.5% of amount, cap 100
    cost levy
      up to 9,999: 0
      from 10,000: 50
    commission agent: 60% of net fee, round down to 1, min 30
    commission supervisor: 10% of net fee, round down to 1, min 10
    """
  proposed = current.replace("from 5,001: 200", "from 5,001: 150")
  day = "# Monday\n10,000\n5000\n\n₦10,000  # again\n7,001.00\n50,000\n4,999\n"
  stdout = """
    Compared every whole-naira amount from ₦5,000 to ₦10,000.

    Worse for the customer: none

    Worse for the company: 5,000 amounts in 1 range
      ₦5,001 to ₦10,000: at ₦10,000 by ₦25.52
        old: fee ₦200.00 = tax ₦13.95 + costs ₦100.00 + agent ₦51.00 + supervisor ₦10.00 + margin ₦25.05
        new: fee ₦150.00 = tax ₦10.47 + costs ₦100.00 + agent ₦30.00 + supervisor ₦10.00 + margin -₦0.47

    Worse for the agent: 5,000 amounts in 1 range
      ₦5,001 to ₦10,000: at ₦5,001 by ₦28.00
        old: fee ₦200.00 = tax ₦13.95 + costs ₦25.01 + agent ₦96.00 + supervisor ₦16.00 + margin ₦49.04
        new: fee ₦150.00 = tax ₦10.47 + costs ₦25.01 + agent ₦68.00 + supervisor ₦11.00 + margin ₦35.52

    Worse for the supervisor: 4,999 amounts in 1 range
      ₦5,001 to ₦9,999: at ₦5,001 by ₦5.00
        old: fee ₦200.00 = tax ₦13.95 + costs ₦25.01 + agent ₦96.00 + supervisor ₦16.00 + margin ₦49.04
        new: fee ₦150.00 = tax ₦10.47 + costs ₦25.01 + agent ₦68.00 + supervisor ₦11.00 + margin ₦35.52

    Losses for the company (new or worse): 1 amount in 1 range
      ₦10,000: at ₦10,000 the company loses ₦0.47
        fee ₦150.00 = tax ₦10.47 + costs ₦100.00 + agent ₦30.00 + supervisor ₦10.00 + margin -₦0.47
        was ₦0.00, now ₦0.47

    Losses for the agent (new or worse): none

    Losses for the supervisor (new or worse): none

    Jumps of more than ₦5.00 for one more naira (new or worse): none

    Splits that cost the customer less (new or worse): none

    Splits that earn the agent more (new or worse): 1 amount in 1 range
      ₦10,000: ₦10,000 as ₦5,000 + ₦5,000 earns an extra ₦50.00
        the agent keeps ₦40.00 + ₦40.00 = ₦80.00, against ₦30.00 for one withdrawal
        was ₦29.00, now ₦50.00

    Totals for 4 withdrawals
      old: fee ₦700.00 = tax ₦48.83 + costs ₦260.01 + agent ₦232.00 + supervisor ₦45.00 + margin ₦114.16
      new: fee ₦550.00 = tax ₦38.39 + costs ₦260.01 + agent ₦162.00 + supervisor ₦40.00 + margin ₦49.60
      change: fee -₦150.00 = tax -₦10.44 + costs ₦0.00 + agent -₦70.00 + supervisor -₦5.00 + margin -₦64.56
      At a loss for the company: was 0, now 2
      Left out: 2 withdrawals outside the compared amounts

    """
  run_compare_on(day, current, proposed, "--withdrawals day.txt", got => {
    expect got == CommandResult { exit_code: 1, stdout }
  })
}

test "each withdrawal is rounded alone" with scenarios {
  current = """
    minimum: 99
    limit: 400
    fee: 1% of amount
    tax VAT: 7.5% of fee
    commission agent: 50% of fee, round down to 0.01
    """
  proposed = current
    .replace("minimum: 99\nlimit: 400", "minimum: 100\nlimit: 300")
    .replace("fee: 1%", "fee: 2%")
  day = "101\r\n101\r\n101\r\n300\r\n301\r\n"
  stdout = """
    Compared every whole-naira amount from ₦100 to ₦300.
    Only the old schedule covers ₦99.
    Only the old schedule covers ₦301 to ₦400.

    Worse for the customer: 201 amounts in 1 range
      ₦100 to ₦300: at ₦300 by ₦3.00
        old: fee ₦3.00 = tax ₦0.23 + costs ₦0.00 + agent ₦1.50 + supervisor ₦0.00 + margin ₦1.27
        new: fee ₦6.00 = tax ₦0.45 + costs ₦0.00 + agent ₦3.00 + supervisor ₦0.00 + margin ₦2.55

    Worse for the company: none

    Worse for the agent: none

    Worse for the supervisor: none

    Losses for the company (new or worse): none

    Losses for the agent (new or worse): none

    Losses for the supervisor (new or worse): none

    Jumps of more than ₦5.00 for one more naira (new or worse): none

    Splits that cost the customer less, by over ₦0.01 (new or worse): none

    Splits that earn the agent more, by over ₦0.01 (new or worse): none

    Totals for 4 withdrawals
      old: fee ₦6.03 = tax ₦0.47 + costs ₦0.00 + agent ₦3.00 + supervisor ₦0.00 + margin ₦2.56
      new: fee ₦12.06 = tax ₦0.90 + costs ₦0.00 + agent ₦6.03 + supervisor ₦0.00 + margin ₦5.13
      change: fee ₦6.03 = tax ₦0.43 + costs ₦0.00 + agent ₦3.03 + supervisor ₦0.00 + margin ₦2.57
      At a loss for the company: was 0, now 0
      Left out: 1 withdrawal outside the compared amounts

    """
  run_compare_on(day, current, proposed, "--gain 0.01 --withdrawals day.txt", got => {
    expect got == CommandResult { stdout }
  })
}

test "warnings that haven't changed pass, and no withdrawals give zeros" with scenarios {
  prices = """
    minimum: 100
    limit: 2,000
    fee
      up to 1,000: 10
      from 1,001: 50
    commission agent: 15
    """
  day = "# nothing yet\n"
  stdout = """
    Compared every whole-naira amount from ₦100 to ₦2,000.

    Worse for the customer: none

    Worse for the company: none

    Worse for the agent: none

    Worse for the supervisor: none

    {nothing_new}

    Totals for 0 withdrawals
      old: fee ₦0.00 = tax ₦0.00 + costs ₦0.00 + agent ₦0.00 + supervisor ₦0.00 + margin ₦0.00
      new: fee ₦0.00 = tax ₦0.00 + costs ₦0.00 + agent ₦0.00 + supervisor ₦0.00 + margin ₦0.00
      change: fee ₦0.00 = tax ₦0.00 + costs ₦0.00 + agent ₦0.00 + supervisor ₦0.00 + margin ₦0.00
      At a loss for the company: was 0, now 0

    """
  run_compare_on(day, prices, prices, "--withdrawals day.txt", got => {
    expect got == CommandResult { stdout }
  })
}

test "any other # begins a comment, and charges with different names all count" with scenarios {
  prices = """
    #Proposed prices
    minimum: 1,000
    limit: 1,999#top
    fee: 100  # was #90
    commission agent: 30
    #cost switch: 500
    tax: 5
    cost: 10
    cost "POS 1": 15
    cost "POS 2" paid by agent  # the "POS #2" rental
      up to 1,500: 20
      from 1,501: 20
    """
  day = "# 5,000 was reversed\n1,000 # till #2\n₦1,500\n"
  ending = """
    Totals for 2 withdrawals
      old: fee ₦200.00 = tax ₦10.00 + costs ₦90.00 + agent ₦20.00 + supervisor ₦0.00 + margin ₦80.00
      new: fee ₦200.00 = tax ₦10.00 + costs ₦90.00 + agent ₦20.00 + supervisor ₦0.00 + margin ₦80.00
      change: fee ₦0.00 = tax ₦0.00 + costs ₦0.00 + agent ₦0.00 + supervisor ₦0.00 + margin ₦0.00
      At a loss for the company: was 0, now 0

    """
  run_compare_on(day, prices, prices, "--withdrawals day.txt", got => {
    expect got.exit_code == 0 and got.stderr == "" and got.stdout.ends_with(ending)
  })
}
