Examined every whole-naira amount from ₦100 to ₦100,000.

Losses for the company: 552 amounts in 2 ranges
  ₦10,000 to ₦10,533: at ₦10,000 the company loses ₦5.47
    fee ₦150.00 = tax ₦10.47 + costs ₦120.00 + agent ₦10.00 + supervisor ₦15.00 + margin -₦5.47
  ₦10,583 to ₦10,600: at ₦10,599 the company loses ₦0.09
    fee ₦159.00 = tax ₦11.09 + costs ₦124.20 + agent ₦8.80 + supervisor ₦15.00 + margin -₦0.09

Losses for the agent: none

Losses for the supervisor: none

Jumps of more than ₦5.00 for one more naira: 2 amounts in 2 ranges
  ₦10,000: from ₦9,999 to ₦10,000 the fee stays at ₦150.00
    agent goes ₦24.00 → ₦10.00, supervisor stays at ₦15.00, margin goes ₦30.53 → -₦5.47
  ₦20,001: from ₦20,000 to ₦20,001 the fee goes ₦300.00 → ₦401.00
    agent goes ₦24.00 → ₦71.00, supervisor goes ₦15.00 → ₦22.00, margin goes ₦50.07 → ₦90.02

Splits that cost the customer less: 19,899 amounts in 2 ranges
  ₦20,001 to ₦39,866: ₦20,001 as ₦13,335 + ₦6,666 saves ₦100.00
    the fees are ₦201.00 + ₦100.00 = ₦301.00, against ₦401.00 for one withdrawal
  ₦39,901 to ₦39,933: ₦39,901 as ₦19,968 + ₦19,933 saves ₦1.00
    the fees are ₦300.00 + ₦299.00 = ₦599.00, against ₦600.00 for one withdrawal

Splits that earn the agent more: 99,701 amounts in 2 ranges
  ₦200 to ₦20,000: ₦10,003 as ₦9,902 + ₦101 earns an extra ₦60.01
    the agent keeps ₦24.20 + ₦45.80 = ₦70.00, against ₦9.99 for one withdrawal
  ₦20,101 to ₦100,000: ₦99,803 as ₦69,802 + ₦30,001 earns an extra ₦158.01
    the agent keeps ₦203.40 + ₦98.00 = ₦301.40, against ₦143.39 for one withdrawal
