# The prices that withdrawals.fees would replace. The figures are made up.
minimum: 100
limit: 50,000

fee
  up to 5,000:      100
  5,001 to 20,000:  2% of amount, round up to 1, min 100
  from 20,001:      200 + 1% of amount, round up to 1, cap 900

tax VAT: 7.5% included in fee

cost switch: 0.5% of amount, cap 100
cost transfer levy
  up to 9,999:  0
  from 10,000:  50
cost cash handling paid by agent: 0.2% of amount

commission agent: 50% of net fee, round down to 1, min 30
commission supervisor: 10% of net fee, round down to 0.50, min 15
