// What `compare` prints about two schedules, and its verdict.
import server/scenarios { CommandResult }
import ../main { nothing_new, run_compare }

const without_supervisor = "minimum: 100\nlimit: 199\nfee: 50\ncommission agent: 20\n"

const steady_supervisor = without_supervisor + "commission supervisor: 5"

const seven_cuts = without_supervisor + """
  commission supervisor
    up to 104: 4
    105 to 109: 5
    110 to 114: 3
    115 to 119: 5
    120 to 124: 4
    125 to 129: 5
    130 to 134: 2
    135 to 139: 5
    140 to 144: 4
    145 to 149: 5
    150 to 154: 4
    155 to 159: 5
    from 160: 1
  """

test "being worse off isn't a warning, and is cut down to the largest differences" with scenarios {
  stdout = """
    Compared every whole-naira amount from ₦100 to ₦199.

    Worse for the customer: none

    Worse for the company: none

    Worse for the agent: none

    Worse for the supervisor: 70 amounts in 7 ranges
      ₦100 to ₦104: at ₦100 by ₦1.00
        old: fee ₦50.00 = tax ₦0.00 + costs ₦0.00 + agent ₦20.00 + supervisor ₦5.00 + margin ₦25.00
        new: fee ₦50.00 = tax ₦0.00 + costs ₦0.00 + agent ₦20.00 + supervisor ₦4.00 + margin ₦26.00
      ₦110 to ₦114: at ₦110 by ₦2.00
        old: fee ₦50.00 = tax ₦0.00 + costs ₦0.00 + agent ₦20.00 + supervisor ₦5.00 + margin ₦25.00
        new: fee ₦50.00 = tax ₦0.00 + costs ₦0.00 + agent ₦20.00 + supervisor ₦3.00 + margin ₦27.00
      ₦120 to ₦124: at ₦120 by ₦1.00
        old: fee ₦50.00 = tax ₦0.00 + costs ₦0.00 + agent ₦20.00 + supervisor ₦5.00 + margin ₦25.00
        new: fee ₦50.00 = tax ₦0.00 + costs ₦0.00 + agent ₦20.00 + supervisor ₦4.00 + margin ₦26.00
      ₦130 to ₦134: at ₦130 by ₦3.00
        old: fee ₦50.00 = tax ₦0.00 + costs ₦0.00 + agent ₦20.00 + supervisor ₦5.00 + margin ₦25.00
        new: fee ₦50.00 = tax ₦0.00 + costs ₦0.00 + agent ₦20.00 + supervisor ₦2.00 + margin ₦28.00
      ₦160 to ₦199: at ₦160 by ₦4.00
        old: fee ₦50.00 = tax ₦0.00 + costs ₦0.00 + agent ₦20.00 + supervisor ₦5.00 + margin ₦25.00
        new: fee ₦50.00 = tax ₦0.00 + costs ₦0.00 + agent ₦20.00 + supervisor ₦1.00 + margin ₦29.00
      Not shown: 2 ranges, no worse than these. Add --all to list every range.

    {nothing_new}

    """
  run_compare(steady_supervisor, seven_cuts, "", got => { expect got == CommandResult { stdout } })
}

test "--all lists every range where someone is worse off" with scenarios {
  run_compare(steady_supervisor, seven_cuts, "--all", got => {
    expect got.stdout.count("    old: ") == 7 and not got.stdout.contains("Not shown")
  })
}

test "a loss, a jump and a split that grew each show what they were" with scenarios {
  current = """
    minimum: 1000
    limit: 2,001
    fee
      up to 2,000: 40
      from 2,001: 90
    commission agent paid by supervisor
      up to 2,000: 15
      from 2,001: 22
    commission supervisor: 20
    """
  proposed = current.replace("2,001: 90", "2,001: 95").replace("2,001: 22", "2,001: 25")
  stdout = """
    Compared every whole-naira amount from ₦1,000 to ₦2,001.

    Worse for the customer: 1 amount in 1 range
      ₦2,001: at ₦2,001 by ₦5.00
        old: fee ₦90.00 = tax ₦0.00 + costs ₦0.00 + agent ₦22.00 + supervisor -₦2.00 + margin ₦70.00
        new: fee ₦95.00 = tax ₦0.00 + costs ₦0.00 + agent ₦25.00 + supervisor -₦5.00 + margin ₦75.00

    Worse for the company: none

    Worse for the agent: none

    Worse for the supervisor: 1 amount in 1 range
      ₦2,001: at ₦2,001 by ₦3.00
        old: fee ₦90.00 = tax ₦0.00 + costs ₦0.00 + agent ₦22.00 + supervisor -₦2.00 + margin ₦70.00
        new: fee ₦95.00 = tax ₦0.00 + costs ₦0.00 + agent ₦25.00 + supervisor -₦5.00 + margin ₦75.00

    Losses for the company (new or worse): none

    Losses for the agent (new or worse): none

    Losses for the supervisor (new or worse): 1 amount in 1 range
      ₦2,001: at ₦2,001 the supervisor loses ₦5.00
        fee ₦95.00 = tax ₦0.00 + costs ₦0.00 + agent ₦25.00 + supervisor -₦5.00 + margin ₦75.00
        was ₦2.00, now ₦5.00

    Jumps of more than ₦5.00 for one more naira (new or worse): 1 amount in 1 range
      ₦2,001: from ₦2,000 to ₦2,001 the fee goes ₦40.00 → ₦95.00
        agent goes ₦15.00 → ₦25.00, supervisor goes ₦5.00 → -₦5.00, margin goes ₦20.00 → ₦75.00
        was ₦50.00, now ₦55.00

    Splits that cost the customer less (new or worse): 1 amount in 1 range
      ₦2,001: ₦2,001 as ₦1,001 + ₦1,000 saves ₦15.00
        the fees are ₦40.00 + ₦40.00 = ₦80.00, against ₦95.00 for one withdrawal
        was ₦10.00, now ₦15.00

    Splits that earn the agent more (new or worse): none

    """
  run_compare(current, proposed, "", got => {
    expect got == CommandResult { exit_code: 1, stdout }
  })
}

test "a warning is listed only where it grew, from a figure that may be tolerated" with scenarios {
  current = """
    minimum: 100
    limit: 199
    fee
      up to 149: 20
      from 150: 28
    cost cash paid by agent
      up to 119: 30
      from 120: 10
    commission agent: 10
    """
  proposed = current
    .replace("from 150: 28", "from 150: 31")
    .replace("up to 119: 30", "up to 119: 31")
    .replace("from 120: 10", "120 to 139: 15\n  from 140: 10")
  stdout = """
    Compared every whole-naira amount from ₦100 to ₦199.

    Worse for the customer: 50 amounts in 1 range
      ₦150 to ₦199: at ₦150 by ₦3.00
        old: fee ₦28.00 = tax ₦0.00 + costs ₦10.00 + agent ₦0.00 + supervisor ₦0.00 + margin ₦18.00
        new: fee ₦31.00 = tax ₦0.00 + costs ₦10.00 + agent ₦0.00 + supervisor ₦0.00 + margin ₦21.00

    Worse for the company: none

    Worse for the agent: 40 amounts in 1 range
      ₦100 to ₦139: at ₦120 by ₦5.00
        old: fee ₦20.00 = tax ₦0.00 + costs ₦10.00 + agent ₦0.00 + supervisor ₦0.00 + margin ₦10.00
        new: fee ₦20.00 = tax ₦0.00 + costs ₦15.00 + agent -₦5.00 + supervisor ₦0.00 + margin ₦10.00

    Worse for the supervisor: none

    Losses for the company (new or worse): none

    Losses for the agent (new or worse): 40 amounts in 1 range
      ₦100 to ₦139: at ₦120 the agent loses ₦5.00
        fee ₦20.00 = tax ₦0.00 + costs ₦15.00 + agent -₦5.00 + supervisor ₦0.00 + margin ₦10.00
        was ₦0.00, now ₦5.00

    Losses for the supervisor (new or worse): none

    Jumps of more than ₦10.00 for one more naira (new or worse): 1 amount in 1 range
      ₦150: from ₦149 to ₦150 the fee goes ₦20.00 → ₦31.00
        agent stays at ₦0.00, supervisor stays at ₦0.00, margin goes ₦10.00 → ₦21.00
        was ₦8.00, now ₦11.00

    Splits that cost the customer less (new or worse): none

    Splits that earn the agent more (new or worse): none

    """
  run_compare(current, proposed, "--jump 10", got => {
    expect got == CommandResult { exit_code: 1, stdout }
  })
}

test "an amount that only the new schedule covers had no warning before" with scenarios {
  current = """
    minimum: 500
    limit: 999
    fee
      up to 499: 10
      from 500: 30
    cost switch: 2% of amount
    commission agent: 8
    """
  proposed = current.replace("minimum: 500\nlimit: 999", "minimum: 499\nlimit: 1,200")
  stdout = """
    Compared every whole-naira amount from ₦500 to ₦999.
    Only the new schedule covers ₦499.
    Only the new schedule covers ₦1,000 to ₦1,200.

    Worse for the customer: none

    Worse for the company: none

    Worse for the agent: none

    Worse for the supervisor: none

    Losses for the company (new or worse): 101 amounts in 2 ranges
      ₦499: at ₦499 the company loses ₦7.98
        fee ₦10.00 = tax ₦0.00 + costs ₦9.98 + agent ₦8.00 + supervisor ₦0.00 + margin -₦7.98
        was ₦0.00, now ₦7.98
      ₦1,101 to ₦1,200: at ₦1,200 the company loses ₦2.00
        fee ₦30.00 = tax ₦0.00 + costs ₦24.00 + agent ₦8.00 + supervisor ₦0.00 + margin -₦2.00
        was ₦0.00, now ₦2.00

    Losses for the agent (new or worse): none

    Losses for the supervisor (new or worse): none

    Jumps of more than ₦5.00 for one more naira (new or worse): 1 amount in 1 range
      ₦500: from ₦499 to ₦500 the fee goes ₦10.00 → ₦30.00
        agent stays at ₦8.00, supervisor stays at ₦0.00, margin goes -₦7.98 → ₦12.00
        was ₦0.00, now ₦20.00

    Splits that cost the customer less (new or worse): 1 amount in 1 range
      ₦998: ₦998 as ₦499 + ₦499 saves ₦10.00
        the fees are ₦10.00 + ₦10.00 = ₦20.00, against ₦30.00 for one withdrawal
        was ₦0.00, now ₦10.00

    Splits that earn the agent more (new or worse): 203 amounts in 1 range
      ₦998 to ₦1,200: ₦998 as ₦499 + ₦499 earns an extra ₦8.00
        the agent keeps ₦8.00 + ₦8.00 = ₦16.00, against ₦8.00 for one withdrawal
        was ₦0.00, now ₦8.00

    """
  run_compare(current, proposed, "", got => {
    expect got == CommandResult { exit_code: 1, stdout }
  })
}
