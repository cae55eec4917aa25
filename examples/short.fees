minimum: 100
limit: 10,000
fee
  up to 5,000: 50
  from 5,001: 120
cost switch: 1% of amount
commission agent: 20% of fee
