// The averages that `--average` adds to the totals.
import server/scenarios { CommandResult, run_command }
import ../main { nothing_new, run_compare_on }

// Prices from ₦5,000 with a tax, a cost and both commissions.
fn priced_at(fee: Str, limit: Str = "9,000", switch: Str = "0.5% of amount") -> Text {
  """
    minimum: 5000
    limit: {limit}
    {fee}
    tax VAT: 5% of fee
    cost switch: {switch}
    commission agent: 40% of fee
    commission supervisor: 5% of fee

    """
}

fn rising_to(fee: Int) -> Text { "fee\n  up to 6,000: 100\n  from 6,001: {fee}" }

test "--average ends the report with the totals per withdrawal" with scenarios {
  current = priced_at(rising_to(200))
  proposed = priced_at(rising_to(150))
  day = "5,000\n8,000\n"
  stdout = """
    Compared every whole-naira amount from ₦5,000 to ₦9,000.

    Worse for the customer: none

    Worse for the company: 3,000 amounts in 1 range
      ₦6,001 to ₦9,000: at ₦6,001 by ₦25.00
        old: fee ₦200.00 = tax ₦10.00 + costs ₦30.01 + agent ₦80.00 + supervisor ₦10.00 + margin ₦69.99
        new: fee ₦150.00 = tax ₦7.50 + costs ₦30.01 + agent ₦60.00 + supervisor ₦7.50 + margin ₦44.99

    Worse for the agent: 3,000 amounts in 1 range
      ₦6,001 to ₦9,000: at ₦6,001 by ₦20.00
        old: fee ₦200.00 = tax ₦10.00 + costs ₦30.01 + agent ₦80.00 + supervisor ₦10.00 + margin ₦69.99
        new: fee ₦150.00 = tax ₦7.50 + costs ₦30.01 + agent ₦60.00 + supervisor ₦7.50 + margin ₦44.99

    Worse for the supervisor: 3,000 amounts in 1 range
      ₦6,001 to ₦9,000: at ₦6,001 by ₦2.50
        old: fee ₦200.00 = tax ₦10.00 + costs ₦30.01 + agent ₦80.00 + supervisor ₦10.00 + margin ₦69.99
        new: fee ₦150.00 = tax ₦7.50 + costs ₦30.01 + agent ₦60.00 + supervisor ₦7.50 + margin ₦44.99

    {nothing_new}

    Totals for 2 withdrawals
      old: fee ₦300.00 = tax ₦15.00 + costs ₦65.00 + agent ₦120.00 + supervisor ₦15.00 + margin ₦85.00
      new: fee ₦250.00 = tax ₦12.50 + costs ₦65.00 + agent ₦100.00 + supervisor ₦12.50 + margin ₦60.00
      change: fee -₦50.00 = tax -₦2.50 + costs ₦0.00 + agent -₦20.00 + supervisor -₦2.50 + margin -₦25.00
      At a loss for the company: was 0, now 0

    Average per withdrawal
      old: fee ₦150.00 = tax ₦7.50 + costs ₦32.50 + agent ₦60.00 + supervisor ₦7.50 + margin ₦42.50
      new: fee ₦125.00 = tax ₦6.25 + costs ₦32.50 + agent ₦50.00 + supervisor ₦6.25 + margin ₦30.00
      change: fee -₦25.00 = tax -₦1.25 + costs ₦0.00 + agent -₦10.00 + supervisor -₦1.25 + margin -₦12.50

    """
  run_compare_on(day, current, proposed, "--withdrawals day.txt --average", got => {
    expect got == CommandResult { stdout }
  })
}

test "the average of one withdrawal is that withdrawal" with scenarios {
  current = priced_at(rising_to(200))
  proposed = priced_at(rising_to(250))
  day = "7,000\n"
  stdout = """
    Compared every whole-naira amount from ₦5,000 to ₦9,000.

    Worse for the customer: 3,000 amounts in 1 range
      ₦6,001 to ₦9,000: at ₦6,001 by ₦50.00
        old: fee ₦200.00 = tax ₦10.00 + costs ₦30.01 + agent ₦80.00 + supervisor ₦10.00 + margin ₦69.99
        new: fee ₦250.00 = tax ₦12.50 + costs ₦30.01 + agent ₦100.00 + supervisor ₦12.50 + margin ₦94.99

    Worse for the company: none

    Worse for the agent: none

    Worse for the supervisor: none

    Losses for the company (new or worse): none

    Losses for the agent (new or worse): none

    Losses for the supervisor (new or worse): none

    Jumps of more than ₦200.00 for one more naira (new or worse): none

    Splits that cost the customer less (new or worse): none

    Splits that earn the agent more (new or worse): none

    Totals for 1 withdrawal
      old: fee ₦200.00 = tax ₦10.00 + costs ₦35.00 + agent ₦80.00 + supervisor ₦10.00 + margin ₦65.00
      new: fee ₦250.00 = tax ₦12.50 + costs ₦35.00 + agent ₦100.00 + supervisor ₦12.50 + margin ₦90.00
      change: fee ₦50.00 = tax ₦2.50 + costs ₦0.00 + agent ₦20.00 + supervisor ₦2.50 + margin ₦25.00
      At a loss for the company: was 0, now 0

    Average per withdrawal
      old: fee ₦200.00 = tax ₦10.00 + costs ₦35.00 + agent ₦80.00 + supervisor ₦10.00 + margin ₦65.00
      new: fee ₦250.00 = tax ₦12.50 + costs ₦35.00 + agent ₦100.00 + supervisor ₦12.50 + margin ₦90.00
      change: fee ₦50.00 = tax ₦2.50 + costs ₦0.00 + agent ₦20.00 + supervisor ₦2.50 + margin ₦25.00

    """
  run_compare_on(day, current, proposed, "--withdrawals day.txt --jump 200 --average", got => {
    expect got == CommandResult { stdout }
  })
}

test "an average is of the withdrawals in the totals, and its change is as shown" with scenarios {
  current = priced_at(rising_to(200))
  proposed = priced_at(rising_to(160), limit: "8,000")
  day = "# Monday\n5,000\n8,500\n\n7000\n100\n₦6,400\n"
  stdout = """
    Compared every whole-naira amount from ₦5,000 to ₦8,000.
    Only the old schedule covers ₦8,001 to ₦9,000.

    Worse for the customer: none

    Worse for the company: 2,000 amounts in 1 range
      ₦6,001 to ₦8,000: at ₦6,001 by ₦20.00
        old: fee ₦200.00 = tax ₦10.00 + costs ₦30.01 + agent ₦80.00 + supervisor ₦10.00 + margin ₦69.99
        new: fee ₦160.00 = tax ₦8.00 + costs ₦30.01 + agent ₦64.00 + supervisor ₦8.00 + margin ₦49.99

    Worse for the agent: 2,000 amounts in 1 range
      ₦6,001 to ₦8,000: at ₦6,001 by ₦16.00
        old: fee ₦200.00 = tax ₦10.00 + costs ₦30.01 + agent ₦80.00 + supervisor ₦10.00 + margin ₦69.99
        new: fee ₦160.00 = tax ₦8.00 + costs ₦30.01 + agent ₦64.00 + supervisor ₦8.00 + margin ₦49.99

    Worse for the supervisor: 2,000 amounts in 1 range
      ₦6,001 to ₦8,000: at ₦6,001 by ₦2.00
        old: fee ₦200.00 = tax ₦10.00 + costs ₦30.01 + agent ₦80.00 + supervisor ₦10.00 + margin ₦69.99
        new: fee ₦160.00 = tax ₦8.00 + costs ₦30.01 + agent ₦64.00 + supervisor ₦8.00 + margin ₦49.99

    {nothing_new}

    Totals for 3 withdrawals
      old: fee ₦500.00 = tax ₦25.00 + costs ₦92.00 + agent ₦200.00 + supervisor ₦25.00 + margin ₦158.00
      new: fee ₦420.00 = tax ₦21.00 + costs ₦92.00 + agent ₦168.00 + supervisor ₦21.00 + margin ₦118.00
      change: fee -₦80.00 = tax -₦4.00 + costs ₦0.00 + agent -₦32.00 + supervisor -₦4.00 + margin -₦40.00
      At a loss for the company: was 0, now 0
      Left out: 2 withdrawals outside the compared amounts

    Average per withdrawal
      old: fee ₦166.67 = tax ₦8.33 + costs ₦30.67 + agent ₦66.67 + supervisor ₦8.33 + margin ₦52.67
      new: fee ₦140.00 = tax ₦7.00 + costs ₦30.67 + agent ₦56.00 + supervisor ₦7.00 + margin ₦39.33
      change: fee -₦26.67 = tax -₦1.33 + costs ₦0.00 + agent -₦10.67 + supervisor -₦1.33 + margin -₦13.34

    """
  run_compare_on(day, current, proposed, "--withdrawals day.txt --average", got => {
    expect got == CommandResult { stdout }
  })
}

test "there's no average if every withdrawal was left out" with scenarios {
  current = priced_at("fee: 100")
  proposed = priced_at("fee: 100")
  day = "100\n20,000\n"
  stdout = """
    Compared every whole-naira amount from ₦5,000 to ₦9,000.

    Worse for the customer: none

    Worse for the company: none

    Worse for the agent: none

    Worse for the supervisor: none

    {nothing_new}

    Totals for 0 withdrawals
      old: fee ₦0.00 = tax ₦0.00 + costs ₦0.00 + agent ₦0.00 + supervisor ₦0.00 + margin ₦0.00
      new: fee ₦0.00 = tax ₦0.00 + costs ₦0.00 + agent ₦0.00 + supervisor ₦0.00 + margin ₦0.00
      change: fee ₦0.00 = tax ₦0.00 + costs ₦0.00 + agent ₦0.00 + supervisor ₦0.00 + margin ₦0.00
      At a loss for the company: was 0, now 0
      Left out: 2 withdrawals outside the compared amounts

    Average per withdrawal: none

    """
  run_compare_on(day, current, proposed, "--withdrawals day.txt --average", got => {
    expect got == CommandResult { stdout }
  })
}

test "half a kobo in an average goes away from zero" with scenarios {
  current = priced_at("fee: 100", switch: "20")
  proposed = priced_at("fee: 40")
  day = "5,000\n5,002\n"
  stdout = """
    Compared every whole-naira amount from ₦5,000 to ₦9,000.

    Worse for the customer: none

    Worse for the company: 4,001 amounts in 1 range
      ₦5,000 to ₦9,000: at ₦8,999 by ₦55.00
        old: fee ₦100.00 = tax ₦5.00 + costs ₦20.00 + agent ₦40.00 + supervisor ₦5.00 + margin ₦30.00
        new: fee ₦40.00 = tax ₦2.00 + costs ₦45.00 + agent ₦16.00 + supervisor ₦2.00 + margin -₦25.00

    Worse for the agent: 4,001 amounts in 1 range
      ₦5,000 to ₦9,000: at ₦5,000 by ₦24.00
        old: fee ₦100.00 = tax ₦5.00 + costs ₦20.00 + agent ₦40.00 + supervisor ₦5.00 + margin ₦30.00
        new: fee ₦40.00 = tax ₦2.00 + costs ₦25.00 + agent ₦16.00 + supervisor ₦2.00 + margin -₦5.00

    Worse for the supervisor: 4,001 amounts in 1 range
      ₦5,000 to ₦9,000: at ₦5,000 by ₦3.00
        old: fee ₦100.00 = tax ₦5.00 + costs ₦20.00 + agent ₦40.00 + supervisor ₦5.00 + margin ₦30.00
        new: fee ₦40.00 = tax ₦2.00 + costs ₦25.00 + agent ₦16.00 + supervisor ₦2.00 + margin -₦5.00

    Losses for the company (new or worse): 4,001 amounts in 1 range
      ₦5,000 to ₦9,000: at ₦8,999 the company loses ₦25.00
        fee ₦40.00 = tax ₦2.00 + costs ₦45.00 + agent ₦16.00 + supervisor ₦2.00 + margin -₦25.00
        was ₦0.00, now ₦25.00

    Losses for the agent (new or worse): none

    Losses for the supervisor (new or worse): none

    Jumps of more than ₦5.00 for one more naira (new or worse): none

    Splits that cost the customer less (new or worse): none

    Splits that earn the agent more (new or worse): none

    Totals for 2 withdrawals
      old: fee ₦200.00 = tax ₦10.00 + costs ₦40.00 + agent ₦80.00 + supervisor ₦10.00 + margin ₦60.00
      new: fee ₦80.00 = tax ₦4.00 + costs ₦50.01 + agent ₦32.00 + supervisor ₦4.00 + margin -₦10.01
      change: fee -₦120.00 = tax -₦6.00 + costs ₦10.01 + agent -₦48.00 + supervisor -₦6.00 + margin -₦70.01
      At a loss for the company: was 0, now 2

    Average per withdrawal
      old: fee ₦100.00 = tax ₦5.00 + costs ₦20.00 + agent ₦40.00 + supervisor ₦5.00 + margin ₦30.00
      new: fee ₦40.00 = tax ₦2.00 + costs ₦25.01 + agent ₦16.00 + supervisor ₦2.00 + margin -₦5.01
      change: fee -₦60.00 = tax -₦3.00 + costs ₦5.01 + agent -₦24.00 + supervisor -₦3.00 + margin -₦35.01

    """
  run_compare_on(day, current, proposed, "--withdrawals day.txt --average", got => {
    expect got == CommandResult { exit_code: 1, stdout }
  })
}

test "averages add up, even where the nearest kobos wouldn't" with scenarios {
  current = "limit: 3\nfee\n  up to 2: 0\n  from 3: 1\ncost switch: 50% of fee\ncommission agent: 0"
  proposed = "limit: 3\nfee: 1\ncost switch: 50% of fee\ncommission agent: 0"
  ending = """

    Average per withdrawal
      old: fee ₦0.33 = tax ₦0.00 + costs ₦0.17 + agent ₦0.00 + supervisor ₦0.00 + margin ₦0.16
      new: fee ₦1.00 = tax ₦0.00 + costs ₦0.50 + agent ₦0.00 + supervisor ₦0.00 + margin ₦0.50
      change: fee ₦0.67 = tax ₦0.00 + costs ₦0.33 + agent ₦0.00 + supervisor ₦0.00 + margin ₦0.34

    """
  run_compare_on("1\n2\n3\n", current, proposed, "--withdrawals day.txt", plain => {
    expect run_command("compare old.fees new.fees --average --withdrawals day.txt")
      == CommandResult { ..plain, stdout: plain.stdout + ending }
  })
}

test "the margin gives way by a kobo, up in one average and down in the other" with scenarios {
  current = """
    minimum: 1000
    limit: 1,999
    fee
      up to 1,500: 50
      from 1,501: 51
    tax VAT: 10% of fee
    commission agent: 40% of fee
    commission supervisor: 10% of fee
    """
  proposed = current.replace("1,501: 51", "1,501: 52")
  day = "1,000\n1,200\n1,800\n"
  stdout = """
    Compared every whole-naira amount from ₦1,000 to ₦1,999.

    Worse for the customer: 499 amounts in 1 range
      ₦1,501 to ₦1,999: at ₦1,501 by ₦1.00
        old: fee ₦51.00 = tax ₦5.10 + costs ₦0.00 + agent ₦20.40 + supervisor ₦5.10 + margin ₦20.40
        new: fee ₦52.00 = tax ₦5.20 + costs ₦0.00 + agent ₦20.80 + supervisor ₦5.20 + margin ₦20.80

    Worse for the company: none

    Worse for the agent: none

    Worse for the supervisor: none

    Losses for the company (new or worse): none

    Losses for the agent (new or worse): none

    Losses for the supervisor (new or worse): none

    Jumps of more than ₦5.00 for one more naira (new or worse): none

    Splits that cost the customer less (new or worse): none

    Splits that earn the agent more (new or worse): none

    Totals for 3 withdrawals
      old: fee ₦151.00 = tax ₦15.10 + costs ₦0.00 + agent ₦60.40 + supervisor ₦15.10 + margin ₦60.40
      new: fee ₦152.00 = tax ₦15.20 + costs ₦0.00 + agent ₦60.80 + supervisor ₦15.20 + margin ₦60.80
      change: fee ₦1.00 = tax ₦0.10 + costs ₦0.00 + agent ₦0.40 + supervisor ₦0.10 + margin ₦0.40
      At a loss for the company: was 0, now 0

    Average per withdrawal
      old: fee ₦50.33 = tax ₦5.03 + costs ₦0.00 + agent ₦20.13 + supervisor ₦5.03 + margin ₦20.14
      new: fee ₦50.67 = tax ₦5.07 + costs ₦0.00 + agent ₦20.27 + supervisor ₦5.07 + margin ₦20.26
      change: fee ₦0.34 = tax ₦0.04 + costs ₦0.00 + agent ₦0.14 + supervisor ₦0.04 + margin ₦0.12

    """
  run_compare_on(day, current, proposed, "--withdrawals day.txt --average", got => {
    expect got == CommandResult { stdout }
  })
}
