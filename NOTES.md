# Notes

## Open questions
None.

## Rules that must always hold
1. Each fee equals its tax, costs, commissions and remaining margin, to the kobo. Every charge that
   the schedule lists is counted once, and is taken from the party who pays it.
2. Every warning includes an amount that demonstrates it, and no range has a harmless amount in it.
   Ranges are in order and as long as they can be, and each one's example is its worst amount. In
   a comparison, that's the one that got worse by most.
3. No amount up to the limit is passed over: every loss, jump and worthwhile split in two is found,
   however fast the audit is, and the split that's shown is a best one.
4. Overlapping or missing bands stop the audit, and the message names an amount that shows why.
5. A charge is rounded once, in the way that staff asked for, and is never above its cap.
6. A line that's written below the fee or a charge never changes which amounts are examined.
7. All the taxes included in one fee are worked out on the same untaxed price, whatever their order.
8. `compare` passes over no warning that's new or worse, lists none that's unchanged or better, and
   each of its examples demonstrates its range.
9. Every withdrawal in the file is counted once, in both totals or as left out.
10. In the totals, the averages and their changes, the fee equals its tax, costs, commissions and
    margin, to the kobo.
11. Every old or new average is less than a kobo from the exact one, however large the totals are.
12. `--average` only adds its section. The rest of the report and the verdict are as without it.
13. No `paid by`, withdrawal or file of withdrawals is dropped in silence, except in a comment as
    README.md defines it.
14. No two taxes or costs in a schedule have the same name.

## Other rules
- The fee is all that the customer pays. No tax is charged on top of it.
- Agents and supervisors lose money only through the charges that are `paid by` them. Only those
  words name a payer.
- Staff audit up to ₦1,000,000 at most. Higher limits are accepted, with README.md's warning about
  time and memory.
- Both withdrawals in a split are whole naira and at least the minimum. Splits into three or more
  aren't examined. Where several splits are equally good, any one of them may be shown.
- The agent's gain from a split counts the costs that the agent pays, and doesn't depend on whether
  the customer would agree to it.
- A jump may be up or down, and is listed under the higher of its two amounts.
- Where amounts tie for the worst in a range, or ranges tie for a place in the worst five, the lower
  is shown.
- Breaking even isn't a loss.
- A percentage of a figure that's below zero is zero, so nobody pays back a share of a loss.
- Bands may go below the minimum or above the limit, but may not overlap or leave a gap between them
  there either.
- Only a schedule's first mistake is reported. A min can't be above its cap.
- Accents, digits and symbols such as `+` and `₦` tell names apart. Punctuation is what Unicode calls
  so, and the `` ` `` and `´` that are typed as quotes. A name that's all punctuation, such as `-`,
  is the same as any other that is, and as a charge of its own kind that has no name.
- A charge's name can't hold the words "paid by", in any case or punctuation, since that's likely to
  be a miswritten payer. Nor can it hold `:` or `#`, even in quotes.
- For the rule on `#`, a digit is one of any script. A straight quote is closed only by a straight
  one, and a curly one by any curly one.
- Lines end with LF or CR LF. Any other line break with text on both sides is refused, even in a
  comment.
- A schedule is UTF-8 text with its keywords in lower case. Its sums, and those on the command line,
  may have a ₦, commas between thousands and at most two decimal places. A figure with commas can't
  begin with 0.
- So that the arithmetic is exact in 64 bits, no figure is above ₦1,000,000,000, and a percentage is
  at most 100% with four decimal places.
- `explain` refuses an amount that's below the minimum or above the limit.
- `compare` writes a stretch of one amount as just that amount, as `check` does, in its first line
  and in its refusal too. Its counts have commas between thousands, and one is "1 withdrawal".
- The old schedule has no jump at its own minimum, and no split below twice that, so there its
  figure is ₦0.00.
- A warning is matched by its amount and its section alone. A jump that changes direction or falls on
  another party, or a gain that comes from another split, is listed only if it's larger.
- The file of withdrawals is UTF-8 text, and a line that isn't is a bad line, even in a comment.
- The totals are exact however large they are, and the file may have any number of lines.
- An average is a total over the number of withdrawals in the totals, to the nearest kobo, with a half
  going away from zero. If the parts then miss the fee, one part for each kobo that's missing or over
  is rounded the other way: those that were closest to going that way, and of those that tie, the
  later in the line. The fee is always the nearest, and the change is of the averages as they're shown.
  So a part may be the second nearest kobo, which the owner has agreed to.
- `--average` without `--withdrawals` is refused before any file is read, and so is a second
  `--withdrawals`, even of the same file. Any other option may be repeated, and the last one counts.
