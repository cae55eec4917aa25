# Reviews

## 2027-01-07, at 13ff4c7

Tried, on the built program:
- `check` and `compare` on 600 random pairs of schedules, against a new model that tries every
  split. All ranges, examples, "was" and "now" figures, totals and verdicts agreed, and every average
  added up and was within a kobo.
- About 80 odd schedules and files of withdrawals: names, figures, comments, line endings, encodings,
  and files that were empty, doubled or cut short. Also repeated options, pipes and lost output.
- 30 schedules with a limit of ₦1,000,000, which took 1 to 15 seconds, and a simple comparison at
  ₦10,000,000, which took 11 seconds and 390 MB. Higher limits weren't tried.

### Bugs, worst first

**1. A `#` in a quoted name bills the wrong party, and a schedule with losses passes.**

    minimum: 1,000
    limit: 1,999
    fee: 100
    commission agent: 30
    cost "POS #2" paid by agent
      up to 1,500: 50
      from 1,501: 50

- Right: `check` refuses line 5 with exit code 2, since NOTES.md says that a name can't hold `#`,
  even in quotes. If the name were allowed, it would report that the agent loses ₦20.00 on all 1,000
  amounts, as it does for `"POS 2"`.
- Seen: every section says "none", and the exit code is 0. `explain` at 1,000 shows
  `cost "POS  ₦50.00  paid by the company`, and the agent keeping ₦30.00. That breaks rules 1 and 3
  of NOTES.md.

**2. A tax and a cost can have the same name, and both are charged (minor).** Take the first four
lines above, and add:

    tax stamp duty: 50
    cost stamp duty: 50

- Right: line 6 is refused with exit code 2, since NOTES.md says that two charges can't have the same
  name. If the rule is meant only for charges of one kind, it's NOTES.md that's wrong.
- Seen: both are charged, and `check` reports that the company loses ₦30.00 on every amount. The same
  goes for `cost cash back` with `cost cashback`, though the rule says "whatever its case or spacing".

### For the owner to decide

Each of these follows README.md, NOTES.md or common practice, but could mislead someone.

- **`compare` passes a different jump of the same size.** With a minimum of 6,000, a limit of 11,000
  and a flat commission, let a fee of ₦200 fall to ₦100 at ₦10,001 in OLD, and rise to ₦300 in NEW.
  No jump is listed, and the exit code is 0. It's the same if NEW keeps OLD's fee, and the agent's
  commission now drops from ₦90 to ₦0 there. Only the "Worse for" sections show these changes.
- **`--gain` can hide a large gain from three or more withdrawals.** With a minimum of 1,000, a limit
  of 10,000, a fee of ₦100 and a commission of ₦30, `check --gain 30` passes. Yet ₦10,000 as ten
  withdrawals earns the agent an extra ₦270.
- **A second `--withdrawals` replaces the first without a word.** With examples/morning.txt and then a
  file of one line, the report has "Totals for 1 withdrawal". The first file needn't even exist.
- **`#5,000` in a file of withdrawals is a comment.** Anyone who types `#` for ₦ loses that
  withdrawal, and it isn't counted as left out.
- **A payer in other words is ignored.** With the first four lines of bug 1,
  `cost cash handling borne by shopkeeper: 50` is billed to the company, and `check` passes.
- **An average isn't always the nearest kobo,** though the ticket asks for that. This is the open
  question in NOTES.md. On three withdrawals, I saw the agent's total stay at ₦0.02 while its average
  went from ₦0.00 to ₦0.01, because a tax was dropped.
