Examined every whole-naira amount from ₦100 to ₦10,000.

Losses for the company: 1,400 amounts in 2 ranges
  ₦4,001 to ₦5,000: at ₦5,000 the company loses ₦10.00
    fee ₦50.00 = tax ₦0.00 + costs ₦50.00 + agent ₦10.00 + supervisor ₦0.00 + margin -₦10.00
  ₦9,601 to ₦10,000: at ₦10,000 the company loses ₦4.00
    fee ₦120.00 = tax ₦0.00 + costs ₦100.00 + agent ₦24.00 + supervisor ₦0.00 + margin -₦4.00

Losses for the agent: none

Losses for the supervisor: none

Jumps of more than ₦5.00 for one more naira: 1 amount in 1 range
  ₦5,001: from ₦5,000 to ₦5,001 the fee goes ₦50.00 → ₦120.00
    agent goes ₦10.00 → ₦24.00, supervisor stays at ₦0.00, margin goes -₦10.00 → ₦45.99

Splits that cost the customer less: 5,000 amounts in 1 range
  ₦5,001 to ₦10,000: ₦5,001 as ₦4,901 + ₦100 saves ₦20.00
    the fees are ₦50.00 + ₦50.00 = ₦100.00, against ₦120.00 for one withdrawal

Splits that earn the agent more: 9,701 amounts in 2 ranges
  ₦200 to ₦5,000: ₦200 as ₦100 + ₦100 earns an extra ₦10.00
    the agent keeps ₦10.00 + ₦10.00 = ₦20.00, against ₦10.00 for one withdrawal
  ₦5,101 to ₦10,000: ₦5,101 as ₦5,001 + ₦100 earns an extra ₦10.00
    the agent keeps ₦24.00 + ₦10.00 = ₦34.00, against ₦24.00 for one withdrawal
