# Notes

## Open questions
None.

## Rules that must always hold
1. Each fee equals its tax, costs, commissions and remaining margin, to the kobo. So does the fee in
   each total, each average and each change in them. Every charge that the schedule lists is counted
   once, and is taken from the party who pays it.
2. Warnings are complete and true, however fast the audit is. `check` finds every loss, jump and
   worthwhile split in two up to the limit, and `compare` lists just those that are new or worse.
   Ranges are in order, are as long as they can be, and hold no harmless amount. Each is
   demonstrated by its worst amount, which in a comparison is the one that got worse by most, and
   the split that's shown is a best one.
3. Overlapping or missing bands stop the audit, and the message names an amount that shows why.
4. A charge is rounded once, in the way that staff asked for, and is never above its cap.
5. A line that's written below the fee or a charge never changes which amounts are examined.
6. All the taxes included in one fee are worked out on the same untaxed price, whatever their order.
7. No two taxes or costs in a schedule have the same name.
8. No `paid by`, withdrawal or file of withdrawals is dropped in silence, except in a comment as
   README.md defines it. Every withdrawal is counted once, in both totals or as left out.
9. Every old or new average is less than a kobo from the exact one, however large the totals are.
   The owner has agreed that a part may be the second nearest kobo, so that rule 1 holds.
10. `--average` only adds its section. The rest of the report and the verdict are as without it.

## Other rules
Schedules and files of withdrawals:
- A schedule is UTF-8 text with its keywords in lower case. Only its first mistake is reported.
- The file of withdrawals is UTF-8 text, and a line that isn't is a bad line, even in a comment. It
  may have any number of lines, and the totals are exact however large they are.
- Lines end with LF or CR LF. Any other line break with text on both sides is refused, even in a
  comment.
- For the rule on `#`, a digit is one of any script. A straight quote is closed only by a straight
  one, and a curly one by any curly one.
- A schedule's sums, and those on the command line, may have a ₦, commas between thousands and at
  most two decimal places. A figure with commas can't begin with 0.
- So that the arithmetic is exact in 64 bits, no figure is above ₦1,000,000,000, and a percentage is
  at most 100% with four decimal places.
- Staff audit up to ₦1,000,000 at most, but higher limits are accepted.
- Bands may go below the minimum or above the limit, but may not overlap or leave a gap between them
  there either.
- A min can't be above its cap.

Names:
- Only the words `paid by` name a payer. A charge's name can't hold them, in any case or
  punctuation, since that's likely to be a miswritten payer. Nor can it hold `:` or `#`, even in
  quotes.
- Accents, digits and symbols such as `+` and `₦` tell names apart. Punctuation is what Unicode
  calls so, and the `` ` `` and `´` that are typed as quotes. A name that's all punctuation, such as
  `-`, is the same as any other that is, and as a charge of its own kind that has no name.

Reports:
- Both withdrawals in a split are whole naira and at least the minimum. Where several splits are
  equally good, any one of them may be shown.
- The agent's gain from a split counts the costs that the agent pays, and doesn't depend on whether
  the customer would agree to it.
- A jump may be up or down, and is listed under the higher of its two amounts.
- Where ranges tie for a place in `check`'s worst five, the lower is shown.
- `explain` refuses an amount that's below the minimum or above the limit.
- A stretch of one amount is written as just that amount, in a report or a refusal. Counts have
  commas between thousands, and one is "1 withdrawal".
