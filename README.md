# fee-audit

fee-audit is a command that checks the fees on cash withdrawals before prices change. Staff write
down the fee, and the taxes, costs and commissions that are paid out of it, in a file called a
*schedule*. The command examines every whole-naira amount up to the schedule's limit, and warns of
three kinds of problem:

- A **loss** is where the company, the agent or the supervisor pays out more than they get.
- A **jump** is where one more naira suddenly changes the fee, or what anyone keeps.
- A **split** is where two smaller withdrawals cost the customer less, or earn the agent more.

It can also explain the fee on one amount, and show what a proposed schedule would make worse.

## Auditing a schedule

In [examples/short.fees](examples/short.fees), the fee has two bands. The company pays a network
cost and the agent's commission out of it:

    minimum: 100
    limit: 10,000
    fee
      up to 5,000: 50
      from 5,001: 120
    cost switch: 1% of amount
    commission agent: 20% of fee

Build the program, and then audit that schedule:

    stet build
    tmp/main check examples/short.fees

It prints this report:

    Examined every whole-naira amount from ₦100 to ₦10,000.

    Losses for the company: 1,400 amounts in 2 ranges
      ₦4,001 to ₦5,000: at ₦5,000 the company loses ₦10.00
        fee ₦50.00 = tax ₦0.00 + costs ₦50.00 + agent ₦10.00 + supervisor ₦0.00 + margin -₦10.00
      ₦9,601 to ₦10,000: at ₦10,000 the company loses ₦4.00
        fee ₦120.00 = tax ₦0.00 + costs ₦100.00 + agent ₦24.00 + supervisor ₦0.00 + margin -₦4.00

    Losses for the agent: none

    Losses for the supervisor: none

    Jumps of more than ₦5.00 for one more naira: 1 amount in 1 range
      ₦5,001: from ₦5,000 to ₦5,001 the fee goes ₦50.00 → ₦120.00
        agent goes ₦10.00 → ₦24.00, supervisor stays at ₦0.00, margin goes -₦10.00 → ₦45.99

    Splits that cost the customer less: 5,000 amounts in 1 range
      ₦5,001 to ₦10,000: ₦5,001 as ₦4,901 + ₦100 saves ₦20.00
        the fees are ₦50.00 + ₦50.00 = ₦100.00, against ₦120.00 for one withdrawal

    Splits that earn the agent more: 9,701 amounts in 2 ranges
      ₦200 to ₦5,000: ₦200 as ₦100 + ₦100 earns an extra ₦10.00
        the agent keeps ₦10.00 + ₦10.00 = ₦20.00, against ₦10.00 for one withdrawal
      ₦5,101 to ₦10,000: ₦5,101 as ₦5,001 + ₦100 earns an extra ₦10.00
        the agent keeps ₦24.00 + ₦10.00 = ₦34.00, against ₦24.00 for one withdrawal

Each range of amounts comes with its worst one, worked out to the kobo. The *margin* is what the
company keeps. The command exits with 1 here because it has warnings, and with 0 when it has none.

## What you can rely on

These things are proved of every schedule, as it was read, whenever the command finishes:

- Each fee equals its tax, costs, commissions and margin, to the kobo.
- Every amount from the minimum to the limit has exactly one band of the fee and of each charge, or
  else there's no audit.
- The audit finds every loss, and every jump and split in two that's larger than you allow. Every
  amount in a range has that problem, and the example is the worst of them.
- A comparison finds just the warnings that are new or worse, and its totals and averages add up.

Reading the files and the command line is only tested, and so is printing the reports. So use
`explain` to see that each charge and its payer were read as you meant. Nothing is proved about
speed, and splits into three or more aren't examined. The [full list](#whats-proved-and-whats-tested)
is below.

The rest of this page is for reference.

## Writing a schedule

This schedule uses most of the format:

    minimum: 100     # the smallest withdrawal, which is 1 if this is left out
    limit: 100,000   # the largest

    fee
      up to 5,000:      100
      5,001 to 20,000:  1.5% of amount, round up to 1, min 100
      from 20,001:      200 + 1% of amount, cap 900

    tax VAT: 7.5% included in fee
    cost switch: 0.5% of amount, cap 100
    cost cash handling paid by agent: 0.2% of amount
    commission agent: 50% of net fee, round down to 1
    commission supervisor: 10% of agent commission

A schedule needs `limit`, `fee` and `commission agent`, and may have any number of taxes and costs.
The fee is all that the customer pays, so no tax is charged on top of it. The company pays for
everything out of the fee, unless a cost or a commission says `paid by agent` or
`paid by supervisor`. In a report, "agent" and "supervisor" are what they keep after that.

`minimum` and `limit` come before the fee and every charge, in either order. Either one on a later
line is refused, indented or not. A charge's own bounds are written `min` and `cap`, in its formula.

A name that has a digit goes in quotes, as in `cost "3G data": 2`, so that a band or a cap can't be
mistaken for part of it. A tax or a cost whose name mentions the agent or the supervisor has to say
who pays, as in `cost agent training paid by company: 1`.

No two taxes or costs may have the same name, though one tax and one cost may both have none. Names
are the same if they differ only in case, spaces, punctuation, invisible characters or how an accent
was typed, as `tax cash-back` and `cost Cashback` do. **Another spelling is another charge,** so
`cost levy` and `cost levies` are both taken.

A line's first `#` begins a comment, which may hold anything. But the line is refused if that `#` is
directly followed by a digit, as in `#1,500` or `POS #2`, or comes after a double quote, straight or
curly, that hasn't been closed. Write ₦ for naira, and leave `#` out of names. **`POS # 2` is still a
comment** from the `#` on, and so is `POS #B`, so a `paid by` after either isn't read.

The fee and every charge have either one formula, or bands on the lines below. A band includes both
of its ends. **Bands that overlap or leave a gap stop the audit,** so write `0` where nothing is due.

A formula is a flat sum, a percentage, or the two joined by `+`. Any of these may follow, each after
a comma and a space: `round up to N`, `round down to N` or `round to nearest N`; `min N`; and
`cap N`. It's rounded once, to the nearest kobo unless you say, with halves going up. The min and the
cap apply after that. "₦100 for each ₦5,000 or part of it" is `2% of amount, round up to 100`.

| A percentage | Is taken of | And can be used in |
|-|-|-|
| `of amount` | the withdrawal | anything |
| `of fee` | all that the customer pays | taxes, costs, commissions |
| `included in fee` | the untaxed price, so 7.5% alone is 7.5/107.5 of the fee | taxes |
| `of fee after tax` | the fee less all taxes | costs, commissions |
| `of net fee` | the fee less all taxes and the costs that the company pays | commissions |
| `of agent commission` | the agent's commission, before anything that the agent pays | the supervisor's commission |

All the taxes that are `included in fee` on an amount are due on the same untaxed price. Each takes
its own rate, over 100 plus the total of their rates, of the fee: 7.5% and 5% take 7.5/112.5 and
5/112.5. Only rates enter that total, so one tax's flat part, rounding, min or cap never changes
another tax. Taxes `of fee` or `of amount` stay out of it.

## Commands and options

`check` is the audit, `explain` lists every charge on one amount, and `compare` shows
[what new prices would make worse](#comparing-prices). These commands use a fuller
[schedule](examples/withdrawals.fees), and the first prints
[this report](examples/withdrawals.report):

    tmp/main check examples/withdrawals.fees
    tmp/main check examples/withdrawals.fees --all --jump 20 --gain 1
    tmp/main explain examples/withdrawals.fees 10,000
    tmp/main compare examples/today.fees examples/withdrawals.fees \
      --withdrawals examples/morning.txt --average

| Option of `check` and `compare` | Meaning |
|-|-|
| `--all` | List every range. Without it, each section counts them all and lists the worst five. |
| `--jump NAIRA` | Report only jumps of more than this. It's 5 unless you say. |
| `--gain NAIRA` | Report only splits that gain more than this. It's 0, so even a kobo from rounding shows. |

An option may be repeated, and the last one counts. Only `--withdrawals` is refused the second time,
even with the same file.

The exit code is 0 for no warnings, 1 for warnings, 2 if the schedule or the command was refused,
and 3 if the report couldn't be written. A closed pipe, as with `| head`, ends it quietly with 141.

## Comparing prices

`compare OLD NEW` takes today's schedule and a proposed one. These lines are from
[the report](examples/comparison.report) of the last command above:

    Compared every whole-naira amount from ₦100 to ₦50,000.
    Only the new schedule covers ₦50,001 to ₦100,000.

    Worse for the agent: 14,996 amounts in 1 range
      ₦5,005 to ₦20,000: at ₦19,843 by ₦47.00
        old: fee ₦397.00 = tax ₦27.70 + costs ₦188.91 + agent ₦70.31 + supervisor ₦22.00 + margin ₦88.08
        new: fee ₦298.00 = tax ₦20.79 + costs ₦188.91 + agent ₦23.31 + supervisor ₦15.00 + margin ₦49.99

    Losses for the company (new or worse): 552 amounts in 2 ranges
      ₦10,000 to ₦10,533: at ₦10,000 the company loses ₦5.47
        fee ₦150.00 = tax ₦10.47 + costs ₦120.00 + agent ₦10.00 + supervisor ₦15.00 + margin -₦5.47
        was ₦0.00, now ₦5.47

    Totals for 9 withdrawals
      old: fee ₦2,100.00 = tax ₦146.51 + costs ₦991.50 + agent ₦370.00 + supervisor ₦163.00 + margin ₦428.99
      new: fee ₦1,763.00 = tax ₦123.02 + costs ₦991.50 + agent ₦253.00 + supervisor ₦156.00 + margin ₦239.48
      change: fee -₦337.00 = tax -₦23.49 + costs ₦0.00 + agent -₦117.00 + supervisor -₦7.00 + margin -₦189.51
      At a loss for the company: was 0, now 4
      Left out: 1 withdrawal outside the compared amounts

    Average per withdrawal
      old: fee ₦233.33 = tax ₦16.28 + costs ₦110.17 + agent ₦41.11 + supervisor ₦18.11 + margin ₦47.66
      new: fee ₦195.89 = tax ₦13.67 + costs ₦110.17 + agent ₦28.11 + supervisor ₦17.33 + margin ₦26.61
      change: fee -₦37.44 = tax -₦2.61 + costs ₦0.00 + agent -₦13.00 + supervisor -₦0.78 + margin -₦21.05

- **Who is worse off.** Four sections list where the customer pays more, or the company, the agent or
  the supervisor keeps less, even by a kobo. They look at the amounts that both schedules cover.
- **New or worse warnings.** The six sections of `check` follow, for every amount of NEW. An amount
  is listed if `check` would warn of it, and its loss, jump or best split's gain is larger than under
  OLD. A jump's size is its largest change, in the fee or in what anyone keeps. OLD's figure goes by
  OLD's own minimum and limit, and counts even if it's within the tolerance. It's ₦0.00 where OLD has
  no such problem, or doesn't cover the amount.
- **Totals.** `--withdrawals FILE` adds up real withdrawals under both schedules, each priced and
  rounded alone. Those that weren't compared enter neither total, and are counted as left out. FILE
  has one whole-naira amount from ₦1 to ₦1,000,000,000 on each line, in any order and with any
  repeats. Its figures, comments, blank lines and line endings are as in a schedule. There can be only
  one FILE, so join several days into one.
- **Averages.** `--average`, which needs `--withdrawals`, ends the report with each total divided by
  the number of withdrawals in the totals, or with "none" if they hold none. Each figure is the
  nearest kobo, with a half going away from zero, unless the parts would then miss the fee. Then the
  parts that were closest to rounding the other way do so, as the old margin of ₦47.6656 does above.
  Of parts that tie, the later in the line does. The change is the new average less the old, as
  they're shown, so a part's can be a kobo even where its totals are the same.

In every section, the worst amount or range is the one that got worse by most, and ties go to the
lower.

The exit code is 1 if any warning is new or worse, and otherwise 0. Being worse off isn't a warning,
and FILE never changes the verdict. It's 2 for the first of these: `--withdrawals` is given twice, or
`--average` without it; `check` would refuse OLD, or NEW; they share no amount; or FILE can't be
read or has a bad line. Lost output is as in `check`.

## Time and memory

A limit of ₦100,000 takes under a second. Above that the time depends on the rates, and can grow with
the square of the limit. At ₦1,000,000, allow 40 seconds for `check` and 80 for `compare`. These
times for `check` were measured at that limit, on four cores of a processor that has AVX2:

| Schedule | Seconds |
|-|-|
| Simple, such as a flat fee, or examples/withdrawals.fees | 0.2 to 1 |
| Everyday rates, as in test/rates.sh, which `compare` does in 10 | 4 to 5 |
| 100 random ones whose rates have two decimal places | 3 for the median, and 12 at worst |
| 30 random ones whose rates have four | 3 for the median, and 15 at worst |
| The worst found: a thousand bands or more, each steeper than the last, which `compare` does in 66 | 34 |

A limit of ₦10,000,000 takes 230 to 500 MB, and `--all` can take several times that.

A comparison takes about twice the time of checking NEW, or longer if OLD's rates are the slower
kind, and up to twice the memory. A million withdrawals add under a second and about 40 MB.

## What's proved, and what's tested

These rules are proved for every schedule on which the command finishes. They're about the schedule
as it was read, and the figures before they're printed. Reading and printing are only tested, apart
from the first rule.

- **The amounts.** Once the fee or a charge has been read, reading another line never changes the
  minimum or the limit.
- **Bands.** A schedule has exactly one band of the fee and of each charge for every amount from its
  minimum to its limit, and an amount is priced by that band. Bands are refused only if they really
  overlap or leave a gap, and the amounts and overlapping lines found at fault are the right ones.
- **Each charge** is its flat part plus its percentage, worked out exactly, rounded once in the way
  that was asked for, and then held between its min and its cap. The percentage is of the figure in
  the table above, and is zero if that figure is below zero.
- **Taxes included in a fee** are all worked out on one untaxed price, from the total of their rates
  on that amount. If they're plain percentages that are rounded down, together they never come to
  more than the fee. The order of the taxes, or of any other charges, changes no figure.
- **Each fee** equals its tax, costs, commissions and margin, to the kobo. Every charge is counted
  once, under its own kind, and is taken from the party who pays it. So nobody loses money unless
  the schedule has them pay for something.
- **Warnings.** The audit finds every loss, every jump of more than `--jump`, and every amount where
  a split in two gains more than `--gain`. Every amount in a range has that problem. Splits into
  three or more aren't examined, and can gain more.
- **Examples.** Each range's example is its worst amount, or the lowest of those that tie, and its
  figure is the true one. In a comparison, the worst is the one that got worse by most. An example
  of a split is the best way to split that amount in two, which in a comparison means under NEW.
- **Ranges** are in order and as long as they can be, and no amount is counted twice. When just the
  worst few are kept, none that's left out is worse than those.
- **The verdict** of `check` is 0 if there's nothing to warn of, and otherwise 1.
- **Who is worse off.** Of the amounts that both schedules cover, `compare` finds just those where
  the customer pays more or a party keeps less. It also finds the amounts that only OLD covers, and
  those that only NEW does.
- **New or worse warnings.** `compare` finds just the amounts where `check` would warn of NEW and the
  loss, jump or best gain is larger than under OLD. Only the size counts, so a jump that changes
  direction or falls on someone else isn't found unless it's larger too.
- **The verdict** of `compare` is 1 if any warning is new or worse, and otherwise 0, whatever the
  withdrawals and with or without `--average`. So a schedule compared with itself always passes, but
  the same prices with a higher limit or a lower minimum may not.
- **Totals.** Every withdrawal that was read is counted once, in both totals or as left out. Each
  total is the sum of those withdrawals' own figures, and the counts at a loss are right.
- **Averages.** However large a total is, its average is less than a kobo from the exact one. The
  average fee is the nearest kobo. So are its parts, except that as few as possible are rounded the
  other way to make them add up to it.
- **Totals, averages and their changes add up.** In each, the fee equals its tax, costs, commissions
  and margin. A change is the exact difference between two totals, or two averages.

These jobs are only tested:

- Reading the command line and the schedule: that each line becomes the band, formula and payer that
  it says, that no line is dropped and no figure ignored, that a misplaced `minimum` or `limit` is
  refused, and that a charge's lowest overlap or gap is the one that's reported. Also which `#`
  begins a comment, and that a repeated name or a second `--withdrawals` is refused.
- Reading the withdrawals: that each line becomes its amount, that none is dropped, and that the
  first bad one is refused.
- All that's printed: the words and figures of the reports, of `explain` and of refusals, which
  ranges and counts go under which heading, and that the brief report keeps five. That includes
  working out "was" and "now" from an example's increase.
- That the report averages the right totals over the right count, and takes each change as new less
  old. Also which part of an average is rounded the other way, and that `--average` leaves the rest
  of the report alone.
- That the program exits with its verdict, and exit codes 2 and 3.

test/model.py compares all that `check` and `explain` print with a slow model that tries every pair,
on 224 random schedules and on copies whose bands are damaged. Most have about 300 amounts or fewer,
four have up to 10,000, and twenty end at ₦1,000,000,000. It does the same for `compare` on 224
random pairs of those sizes, with up to 2,000 withdrawals. test/large.sh checks a few lines of a
report and a comparison on two million amounts, and test/month.sh the totals and averages of
a million withdrawals. test/rates.sh holds one schedule with everyday rates to 40 and 80 seconds, and
slow/rates.py, which is run by hand, times the random ones.

Two things are checked as the program runs. It stops if its arithmetic would overflow, or if it's
about to price an amount that's below the minimum or above the limit. Nothing is proved about time
or memory.
