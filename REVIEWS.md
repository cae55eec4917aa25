# Reviews

## 2027-01-07, at 13ff4c7

Tried, on the built program:
- `check` and `compare` on 600 random pairs of schedules, against a new model that tries every
  split. All ranges, examples, "was" and "now" figures, totals and verdicts agreed, and every average
  added up and was within a kobo.
- About 80 odd schedules and files of withdrawals: names, figures, comments, line endings, encodings,
  and files that were empty, doubled or cut short. Also repeated options, pipes and lost output.
- 30 schedules with a limit of ₦1,000,000, which took 1 to 15 seconds, and a simple comparison at
  ₦10,000,000, which took 11 seconds and 390 MB. Higher limits weren't tried.

### Bugs, worst first

**1. A `#` in a quoted name bills the wrong party, and a schedule with losses passes.**

    minimum: 1,000
    limit: 1,999
    fee: 100
    commission agent: 30
    cost "POS #2" paid by agent
      up to 1,500: 50
      from 1,501: 50

- Right: `check` refuses line 5 with exit code 2, since NOTES.md says that a name can't hold `#`,
  even in quotes. If the name were allowed, it would report that the agent loses ₦20.00 on all 1,000
  amounts, as it does for `"POS 2"`.
- Seen: every section says "none", and the exit code is 0. `explain` at 1,000 shows
  `cost "POS  ₦50.00  paid by the company`, and the agent keeping ₦30.00. That breaks rules 1 and 3
  of NOTES.md.

**2. A tax and a cost can have the same name, and both are charged (minor).** Take the first four
lines above, and add:

    tax stamp duty: 50
    cost stamp duty: 50

- Right: line 6 is refused with exit code 2, since NOTES.md says that two charges can't have the same
  name. If the rule is meant only for charges of one kind, it's NOTES.md that's wrong.
- Seen: both are charged, and `check` reports that the company loses ₦30.00 on every amount. The same
  goes for `cost cash back` with `cost cashback`, though the rule says "whatever its case or spacing".

### For the owner to decide

Each of these follows README.md, NOTES.md or common practice, but could mislead someone.

- **`compare` passes a different jump of the same size.** With a minimum of 6,000, a limit of 11,000
  and a flat commission, let a fee of ₦200 fall to ₦100 at ₦10,001 in OLD, and rise to ₦300 in NEW.
  No jump is listed, and the exit code is 0. It's the same if NEW keeps OLD's fee, and the agent's
  commission now drops from ₦90 to ₦0 there. Only the "Worse for" sections show these changes.
- **`--gain` can hide a large gain from three or more withdrawals.** With a minimum of 1,000, a limit
  of 10,000, a fee of ₦100 and a commission of ₦30, `check --gain 30` passes. Yet ₦10,000 as ten
  withdrawals earns the agent an extra ₦270.
- **A second `--withdrawals` replaces the first without a word.** With examples/morning.txt and then a
  file of one line, the report has "Totals for 1 withdrawal". The first file needn't even exist.
- **`#5,000` in a file of withdrawals is a comment.** Anyone who types `#` for ₦ loses that
  withdrawal, and it isn't counted as left out.
- **A payer in other words is ignored.** With the first four lines of bug 1,
  `cost cash handling borne by shopkeeper: 50` is billed to the company, and `check` passes.
- **An average isn't always the nearest kobo,** though the ticket asks for that. This is the open
  question in NOTES.md. On three withdrawals, I saw the agent's total stay at ₦0.02 while its average
  went from ₦0.00 to ₦0.01, because a tax was dropped.

## 2027-01-07, a second review, at 5d833ab

Tried, on the built program, where the review above didn't look:
- Time, on 369 random schedules with everyday rates and a limit of ₦300,000, and on six of the
  slowest again at ₦1,000,000. One report at that size had its splits checked by trying every pair.
- Large inputs: 100,000 bands, 300 costs, 200 taxes at the largest figures, 12 million withdrawals,
  a report of 330 MB, a simple limit of ₦100,000,000 (29 seconds and 2.3 GB), and an OLD whose limit
  is ₦1,000,000,000. None panicked.
- About 100 more odd lines in a schedule, mostly payers, quotes, figures and invisible characters.
- About 45 ways of running it: links, odd file names, slow pipes, its own output as input, closed
  streams, limits on files, one core and misused options. Also the owner's 22 cases, which all pass.

I found no wrong figure. The two bugs above are still open.

### Bugs

**3. Everyday rates can take minutes, where trying every pair takes seconds.** Save this as old.fees,
and as new.fees with `fee: 90 +` in place of `fee: 100 +`:

    limit: 1,000,000
    fee: 100 + 0.65% of amount, round down to 1
    tax VAT: 7.5% included in fee
    cost switch: 0.33% of amount, cap 1,000
    cost cash paid by agent: 0.1% of amount
    commission agent: 33% of net fee
    commission supervisor paid by agent: 15% of agent commission, round to nearest 1

- Right: an answer in seconds. Staff audit up to this limit, and no rate has more than two decimal
  places. README.md gives 20 to 40 seconds for such rates, and 80 only for four decimal places. On
  the same four cores, a short C program that tries every split for both the customer and the agent
  took 10 to 15 seconds, and found the same number of amounts and ranges, and the same worst gain.
- Seen: `check old.fees` took 77 seconds, and `compare old.fees new.fees` took 151, with nothing
  printed until the end. Two more of the six slow schedules took 83 and 86 seconds to check. The
  machine isn't the cause, since a schedule with README.md's 0.75%, 0.33% and 33% took 11 seconds,
  and one with four decimal places took 72. At a limit of ₦100,000, old.fees takes 0.6 seconds.

### For the owner to decide

The schedules here begin with the first four lines of bug 1.

- **Bug 1 also happens without quotes.** `cost POS #2 paid by agent`, with bug 1's bands below it, is
  billed to the company, and `check` passes. Here the `#` does begin a comment, so a fix for quoted
  names alone would leave this as it is.
- **"At a loss" counts only the company,** as the ticket asked. Raise `cost POS paid by agent` from 20
  to 50, and the agent loses money on every withdrawal in the file, but the totals' only count is
  "was 0, now 0". The section of losses for the agent does list those amounts.
- **A schedule that's cut short can pass.** If a last line of `cost switch: 100` loses its final digit
  and its line ending, a loss of ₦30.00 on every amount becomes exit code 0. Refusing a last line with
  no ending would catch that, but some editors save files that way.
- **Names that look alike are both charged.** `cost switch` is accepted beside `cost “switch”` in
  curly quotes, or beside a copy that ends in a zero-width space. In straight quotes it's refused.
