#!/bin/sh
# Rates one very large employer with the built program, $PROGRAM. Its policy P0 has 100,000 claims,
# which go to the store in one query, and its 5,000 other policies have one each.
set -eu

awk 'BEGIN {
  print "policy,employer,valuation_date,expected_primary_cents,expected_excess_cents" > "p.csv"
  print "claim,policy" > "c.csv"
  print "claim,date,value_cents" > "v.csv"
  print "P0,E,2024-06-30,5000000000,5000000000" > "p.csv"
  for (p = 1; p <= 5000; p++) printf "P%d,E,2024-06-30,1000000,1000000\n", p > "p.csv"
  for (c = 1; c <= 105000; c++) {
    printf "C%d,P%d\n", c, (c <= 5000 ? c : 0) > "c.csv"
    printf "C%d,2024-06-30,%d\n", c, 200000 + c > "v.csv"
  }
}'

"$PROGRAM" p.csv c.csv v.csv --split-point 200000 --weight 0.5 --ballast 0 > out

test "$(grep -c '^Policy ' out)" = 5001
test "$(grep -c '^  C[0-9]* *2024-06-30 ' out)" = 105000

# Claim n is n cents over the split point, so the excess is 1 + 2 + ... + 105,000 cents.
grep -A 3 '^All policies$' out | tr -s ' ' > totals
diff - totals << 'END'
All policies
 Loss Primary Excess
 Actual 265,125,525.00 210,000,000.00 55,125,525.00
 Expected 200,000,000.00 100,000,000.00 100,000,000.00
END

# The mod is (210,000,000 + 77,562,762.50) / 200,000,000.
test "$(head -n 1 out)" = 'Employer E: modification 1.44'
