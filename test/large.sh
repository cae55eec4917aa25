#!/bin/sh
# Audits and compares two million amounts. Trying every pair would take far longer than is allowed.
set -eu
. "$(dirname "$0")/helpers.sh"

cat > prices <<END
limit: 2,000,000
fee
  up to 1,000,000: 1.5% of amount, round up to 0.01
  from 1,000,001: 500 + 1.5% of amount, round up to 0.01
tax VAT: 7.5% included in fee
cost switch
  up to 1,999,999: 0.5% of amount
  from 2,000,000: 30,000
commission agent: 40% of net fee
END

expect_exit 1 timeout 120 "$PROGRAM" check prices
expect_lines \
  'Losses for the company: 1 amount in 1 range' \
  '  ₦2,000,000: at ₦2,000,000 the company loses ₦1,627.91' \
  '  ₦1,000,001: from ₦1,000,000 to ₦1,000,001 the fee goes ₦15,000.00 → ₦15,500.02' \
  'Splits that cost the customer less: 1,000,000 amounts in 1 range'

sed 's/500 + /400 + /' prices > earlier
expect_exit 1 timeout 120 "$PROGRAM" compare earlier prices
expect_lines \
  'Worse for the customer: 1,000,000 amounts in 1 range' \
  'Losses for the company (new or worse): none' \
  '    was ₦400.02, now ₦500.02' \
  'Splits that cost the customer less (new or worse): 1,000,000 amounts in 1 range' \
  '    was ₦400.00, now ₦500.00'
