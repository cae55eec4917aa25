#!/bin/sh
# Everyday rates whose rounding has no short period, in the times that README.md promises.
set -eu

cat > prices <<END
limit: 1,000,000
fee: 100 + 0.65% of amount, round down to 1
tax VAT: 7.5% included in fee
cost switch: 0.33% of amount, cap 1,000
cost cash paid by agent: 0.1% of amount
commission agent: 33% of net fee
commission supervisor paid by agent: 15% of agent commission, round to nearest 1
END
sed 's/fee: 100/fee: 90/' prices > cheaper

# Runs the program for at most so many seconds. It should warn of something.
expect_warning_within() {
  seconds=$1
  shift
  code=0
  timeout "$seconds" "$PROGRAM" "$@" > out || code=$?
  test "$code" = 1 || { echo "$*: expected a warning within $seconds s, but got $code"; exit 1; }
}

expect_lines() {
  for line in "$@"; do
    grep -qxF -- "$line" out || { echo "expected '$line', but got: $(cat out)"; exit 1; }
  done
}

expect_warning_within 40 check prices
expect_lines \
  'Splits that cost the customer less: none' \
  'Splits that earn the agent more: 999,999 amounts in 1 range' \
  '  ₦2 to ₦1,000,000: ₦6,625 as ₦5,394 + ₦1,231 earns an extra ₦26.72'

expect_warning_within 80 compare prices cheaper
expect_lines \
  'Splits that cost the customer less (new or worse): none' \
  'Splits that earn the agent more (new or worse): none'
