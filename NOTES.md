# Notes

## Open questions
- SPEC.md says that a fee *equals* its tax and the other parts, so a fee here is all that the
  customer pays, and every tax comes out of it. Is any tax charged on top of the fee? If so, staff
  have to enter the fee with that tax in it.
- SPEC.md doesn't say how an agent or a supervisor comes to lose money. Here a cost or a commission
  can be paid by either of them, and they lose when they pay out more than they get.
- SPEC.md doesn't say how large a "sudden" jump is. Here it's a change of more than ₦1 for one more
  naira withdrawn, and staff can choose another size.

## Rules that must always hold
1. Each fee equals its tax, costs, commissions and remaining margin, to the kobo.
2. Every warning includes an amount that demonstrates it, and no range has a harmless amount in it.
3. No amount up to the limit is passed over: every loss, jump and worthwhile split is found.
4. Overlapping or missing bands stop the audit, and the message names an amount that shows why.
5. A charge is rounded once, in the way that staff asked for, and is never above its cap.
