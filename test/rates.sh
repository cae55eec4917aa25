#!/bin/sh
# Everyday rates whose rounding has no short period, in the times that README.md promises.
set -eu
. "$(dirname "$0")/helpers.sh"

cat > prices <<END
limit: 1,000,000
fee: 100 + 0.65% of amount, round down to 1
tax VAT: 7.5% included in fee
cost switch: 0.33% of amount, cap 1,000
cost cash paid by agent: 0.1% of amount
commission agent: 33% of net fee
commission supervisor paid by agent: 15% of agent commission, round to nearest 1
END
sed 's/fee: 100/fee: 90/' prices > cheaper

expect_exit 1 timeout 40 "$PROGRAM" check prices
expect_lines \
  'Splits that cost the customer less: none' \
  'Splits that earn the agent more: 999,999 amounts in 1 range' \
  '  ₦2 to ₦1,000,000: ₦6,625 as ₦5,394 + ₦1,231 earns an extra ₦26.72'

expect_exit 1 timeout 80 "$PROGRAM" compare prices cheaper
expect_lines \
  'Splits that cost the customer less (new or worse): none' \
  'Splits that earn the agent more (new or worse): none'
