#!/bin/sh
# Adds up a month of the largest withdrawals, with so many costs that the totals pass 64 bits.
set -eu
. "$(dirname "$0")/helpers.sh"

cat > old.fees <<END
minimum: 999,999,001
limit: 1,000,000,000
fee: 100% of amount
commission agent: 0.01
END

cp old.fees new.fees
for number in $(seq 100); do
  echo "cost \"levy $number\": 1,000,000,000" >> new.fees
done

awk 'BEGIN { for (n = 0; n < 1000000; n++) print "₦1,000,000,000"; print 5 }' > month.txt

expect_exit 1 timeout 120 "$PROGRAM" compare old.fees new.fees --withdrawals month.txt

cat > expected <<END
Totals for 1,000,000 withdrawals
  old: fee ₦1,000,000,000,000,000.00 = tax ₦0.00 + costs ₦0.00 + agent ₦10,000.00 + supervisor ₦0.00 + margin ₦999,999,999,990,000.00
  new: fee ₦1,000,000,000,000,000.00 = tax ₦0.00 + costs ₦100,000,000,000,000,000.00 + agent ₦10,000.00 + supervisor ₦0.00 + margin -₦99,000,000,000,010,000.00
  change: fee ₦0.00 = tax ₦0.00 + costs ₦100,000,000,000,000,000.00 + agent ₦0.00 + supervisor ₦0.00 + margin -₦100,000,000,000,000,000.00
  At a loss for the company: was 0, now 1,000,000
  Left out: 1 withdrawal outside the compared amounts
END

tail -n 6 out | diff expected -

# --average adds its section to that report.
cat out - > expected <<END

Average per withdrawal
  old: fee ₦1,000,000,000.00 = tax ₦0.00 + costs ₦0.00 + agent ₦0.01 + supervisor ₦0.00 + margin ₦999,999,999.99
  new: fee ₦1,000,000,000.00 = tax ₦0.00 + costs ₦100,000,000,000.00 + agent ₦0.01 + supervisor ₦0.00 + margin -₦99,000,000,000.01
  change: fee ₦0.00 = tax ₦0.00 + costs ₦100,000,000,000.00 + agent ₦0.00 + supervisor ₦0.00 + margin -₦100,000,000,000.00
END

expect_exit 1 timeout 120 "$PROGRAM" compare old.fees new.fees --withdrawals month.txt --average
diff expected out
