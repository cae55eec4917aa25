# fee-audit

Audits the fees on cash withdrawals before prices change. It examines every whole-naira amount up to
a limit, and reports:

- **losses:** ranges where the company, the agent or the supervisor pays out more than they get
- **jumps:** amounts where one more naira suddenly changes the fee, or what anyone keeps
- **splits:** ranges where two smaller withdrawals cost the customer less, or earn the agent more

Each range comes with its worst amount, worked out to the kobo:

    Losses for the company: 552 amounts in 2 ranges
      ₦10,000 to ₦10,533: at ₦10,000 the company loses ₦5.47
        fee ₦150.00 = tax ₦10.47 + costs ₦120.00 + agent ₦10.00 + supervisor ₦15.00 + margin -₦5.47

That's from [this report](examples/withdrawals.report) on [this schedule](examples/withdrawals.fees).

## Running it

    stet build
    tmp/main check examples/withdrawals.fees
    tmp/main check examples/withdrawals.fees --all --jump 20 --gain 1
    tmp/main explain examples/withdrawals.fees 10,000

`check` is the audit, and `explain` lists every charge on one amount.

| Option of `check` | Meaning |
|-|-|
| `--all` | List every range. Without it, each section counts them all and lists the worst five. |
| `--jump NAIRA` | Report only jumps of more than this. It's 5 unless you say. |
| `--gain NAIRA` | Report only splits that gain more than this. It's 0, so even a kobo from rounding shows. |

The exit code is 0 for no warnings, 1 for warnings, 2 if the schedule or the command was refused,
and 3 if the output couldn't be written.

On four cores, a limit of ₦1,000,000 usually takes 1 to 4 seconds, and ₦10,000,000 about 20 seconds
and 230 MB. Many uncapped rates with four decimal places are much slower: 80 seconds at ₦1,000,000,
growing with up to the square of the limit.

## Writing a schedule

    minimum: 100     # the smallest withdrawal, which is 1 if this is left out
    limit: 100,000   # the largest

    fee
      up to 5,000:      100
      5,001 to 20,000:  1.5% of amount, round up to 1, min 100
      from 20,001:      200 + 1% of amount, cap 900

    tax VAT: 7.5% included in fee
    cost switch: 0.5% of amount, cap 100
    cost cash handling paid by agent: 0.2% of amount
    commission agent: 50% of net fee, round down to 1
    commission supervisor: 10% of agent commission

A schedule needs `limit`, `fee` and `commission agent`, and may have any number of taxes and costs.
The company pays for everything out of the fee, unless a cost or a commission says `paid by agent`
or `paid by supervisor`. In a report, "agent" and "supervisor" are what they keep after that.

The fee and every charge have either one formula, or bands on the lines below. A band includes both
of its ends. **Bands that overlap or leave a gap stop the audit,** so write `0` where nothing is due.

A formula is a flat sum, a percentage, or the two joined by `+`. Any of these may follow, each after
a comma and a space: `round up to N`, `round down to N` or `round to nearest N`; `min N`; and
`cap N`. It's rounded once, to the nearest kobo unless you say, with halves going up. The min and the
cap apply after that. "₦100 for each ₦5,000 or part of it" is `2% of amount, round up to 100`.

| A percentage | Is taken of | And can be used in |
|-|-|-|
| `of amount` | the withdrawal | anything |
| `of fee` | all that the customer pays | taxes, costs, commissions |
| `included in fee` | the fee without this tax, so 7.5% is 7.5/107.5 of the fee | taxes |
| `of fee after tax` | the fee less all taxes | costs, commissions |
| `of net fee` | the fee less all taxes and the costs that the company pays | commissions |
| `of agent commission` | the agent's commission, before anything that the agent pays | the supervisor's commission |

## What's proved, and what's tested

Proved, for every schedule on which the audit finishes:

- Each fee equals its tax, costs, commissions and margin, to the kobo.
- Given what each amount is priced at, the audit finds every loss, jump and split beyond its
  tolerance, and every amount in a range that it finds has that problem. Each range's example is
  inside it, and the loss or gain found there is the true one.
- Bands are accepted only if every amount from the minimum to the limit is in exactly one, and an
  amount is priced by the band that it's in. An overlap or a gap that's found is real.
- A charge is never negative or above its cap. Unless it's at its cap, it's at least its min, and
  unless it's at one of those, it's a multiple of the sum that it's rounded to.

Only tested: reading the schedule, what each charge comes to and whose share it goes in or out of,
the wording and figures of the printed report, the choice of the worst five, and exit codes.
test/model.py compares full reports on random schedules with a slow model that tries every pair.

Checked at run time: arithmetic stops the program if it would overflow.
