Compared every whole-naira amount from ₦100 to ₦50,000.
Only the new schedule covers ₦50,001 to ₦100,000.

Worse for the customer: none

Worse for the company: 14,954 amounts in 2 ranges
  ₦5,001 to ₦5,004: at ₦5,001 by ₦0.93
    old: fee ₦101.00 = tax ₦7.05 + costs ₦35.01 + agent ₦24.00 + supervisor ₦15.00 + margin ₦19.94
    new: fee ₦100.00 = tax ₦6.98 + costs ₦35.01 + agent ₦24.00 + supervisor ₦15.00 + margin ₦19.01
  ₦5,051 to ₦20,000: at ₦19,901 by ₦40.02
    old: fee ₦399.00 = tax ₦27.84 + costs ₦189.31 + agent ₦70.20 + supervisor ₦22.00 + margin ₦89.65
    new: fee ₦299.00 = tax ₦20.86 + costs ₦189.31 + agent ₦24.20 + supervisor ₦15.00 + margin ₦49.63

Worse for the agent: 14,996 amounts in 1 range
  ₦5,005 to ₦20,000: at ₦19,843 by ₦47.00
    old: fee ₦397.00 = tax ₦27.70 + costs ₦188.91 + agent ₦70.31 + supervisor ₦22.00 + margin ₦88.08
    new: fee ₦298.00 = tax ₦20.79 + costs ₦188.91 + agent ₦23.31 + supervisor ₦15.00 + margin ₦49.99

Worse for the supervisor: 4,950 amounts in 1 range
  ₦15,051 to ₦20,000: at ₦19,801 by ₦7.00
    old: fee ₦397.00 = tax ₦27.70 + costs ₦188.61 + agent ₦70.40 + supervisor ₦22.00 + margin ₦88.29
    new: fee ₦298.00 = tax ₦20.79 + costs ₦188.61 + agent ₦24.40 + supervisor ₦15.00 + margin ₦49.20

Losses for the company (new or worse): 552 amounts in 2 ranges
  ₦10,000 to ₦10,533: at ₦10,000 the company loses ₦5.47
    fee ₦150.00 = tax ₦10.47 + costs ₦120.00 + agent ₦10.00 + supervisor ₦15.00 + margin -₦5.47
    was ₦0.00, now ₦5.47
  ₦10,583 to ₦10,600: at ₦10,599 the company loses ₦0.09
    fee ₦159.00 = tax ₦11.09 + costs ₦124.20 + agent ₦8.80 + supervisor ₦15.00 + margin -₦0.09
    was ₦0.00, now ₦0.09

Losses for the agent (new or worse): none

Losses for the supervisor (new or worse): none

Jumps of more than ₦5.00 for one more naira (new or worse): 2 amounts in 2 ranges
  ₦10,000: from ₦9,999 to ₦10,000 the fee stays at ₦150.00
    agent goes ₦24.00 → ₦10.00, supervisor stays at ₦15.00, margin goes ₦30.53 → -₦5.47
    was ₦25.00, now ₦36.00
  ₦20,001: from ₦20,000 to ₦20,001 the fee goes ₦300.00 → ₦401.00
    agent goes ₦24.00 → ₦71.00, supervisor goes ₦15.00 → ₦22.00, margin goes ₦50.07 → ₦90.02
    was ₦1.00, now ₦101.00

Splits that cost the customer less (new or worse): 19,899 amounts in 2 ranges
  ₦20,001 to ₦39,866: ₦20,001 as ₦13,335 + ₦6,666 saves ₦100.00
    the fees are ₦201.00 + ₦100.00 = ₦301.00, against ₦401.00 for one withdrawal
    was ₦0.00, now ₦100.00
  ₦39,901 to ₦39,933: ₦39,901 as ₦19,968 + ₦19,933 saves ₦1.00
    the fees are ₦300.00 + ₦299.00 = ₦599.00, against ₦600.00 for one withdrawal
    was ₦0.00, now ₦1.00

Splits that earn the agent more (new or worse): 56,876 amounts in 105 ranges
  ₦5,005 to ₦5,208: ₦5,101 as ₦5,001 + ₦100 earns an extra ₦47.00
    the agent keeps ₦24.00 + ₦45.80 = ₦69.80, against ₦22.80 for one withdrawal
    was ₦45.00, now ₦47.00
  ₦5,401 to ₦5,650: ₦5,405 as ₦5,305 + ₦100 earns an extra ₦47.00
    the agent keeps ₦22.39 + ₦45.80 = ₦68.19, against ₦21.19 for one withdrawal
    was ₦45.00, now ₦47.00
  ₦5,805 to ₦6,100: ₦5,851 as ₦5,751 + ₦100 earns an extra ₦47.00
    the agent keeps ₦20.50 + ₦45.80 = ₦66.30, against ₦19.30 for one withdrawal
    was ₦45.00, now ₦47.00
  ₦11,751 to ₦13,450: ₦12,451 as ₦9,851 + ₦2,600 earns an extra ₦54.00
    the agent keeps ₦24.30 + ₦34.80 = ₦59.10, against ₦5.10 for one withdrawal
    was ₦48.00, now ₦54.00
  ₦50,001 to ₦100,000: ₦99,803 as ₦69,802 + ₦30,001 earns an extra ₦158.01
    the agent keeps ₦203.40 + ₦98.00 = ₦301.40, against ₦143.39 for one withdrawal
    was ₦0.00, now ₦158.01
  Not shown: 100 ranges, no worse than these. Add --all to list every range.

Totals for 9 withdrawals
  old: fee ₦2,100.00 = tax ₦146.51 + costs ₦991.50 + agent ₦370.00 + supervisor ₦163.00 + margin ₦428.99
  new: fee ₦1,763.00 = tax ₦123.02 + costs ₦991.50 + agent ₦253.00 + supervisor ₦156.00 + margin ₦239.48
  change: fee -₦337.00 = tax -₦23.49 + costs ₦0.00 + agent -₦117.00 + supervisor -₦7.00 + margin -₦189.51
  At a loss for the company: was 0, now 4
  Left out: 1 withdrawal outside the compared amounts

Average per withdrawal
  old: fee ₦233.33 = tax ₦16.28 + costs ₦110.17 + agent ₦41.11 + supervisor ₦18.11 + margin ₦47.66
  new: fee ₦195.89 = tax ₦13.67 + costs ₦110.17 + agent ₦28.11 + supervisor ₦17.33 + margin ₦26.61
  change: fee -₦37.44 = tax -₦2.61 + costs ₦0.00 + agent -₦13.00 + supervisor -₦0.78 + margin -₦21.05
