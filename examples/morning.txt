# One morning at one shop. The figures are made up.
10,000
2,000
10,000
5,000
20,000
10,000
7,500
35,000
10,000
60,000
