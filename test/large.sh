#!/bin/sh
# Rates a large book with the built program, $PROGRAM: ten claims for each employer, and five
# valuations for each claim, latest first. EMPLOYERS sets its size.
set -eu
employers=${EMPLOYERS:-20000}

awk -v employers="$employers" 'BEGIN {
  print "policy,employer,valuation_date,expected_primary_cents,expected_excess_cents" > "p.csv"
  print "claim,policy" > "c.csv"
  print "claim,date,value_cents" > "v.csv"
  for (e = 0; e < employers; e++) {
    printf "P%d,E%d,2024-06-30,1000000,1000000\n", e, e > "p.csv"
    for (c = 0; c < 10; c++) printf "C%d-%d,P%d\n", e, c, e > "c.csv"
  }
  # Each employer has one claim that is first valued a day too late.
  for (year = 5; year >= 1; year--) for (e = 0; e < employers; e++) for (c = 0; c < 10; c++) {
    printf "C%d-%d,%d-07-01,%d\n", e, c, (c == 0 ? 2023 : 2020) + year, year * 100000 > "v.csv"
  }
}'

"$PROGRAM" p.csv c.csv v.csv --split-point 200000 --weight 0.5 --ballast 500000 \
  --values-total "$((employers * 15000000))" --expected-total "$((employers * 2000000))" > out

# Nine claims count at 3,000 dollars, so the mod is (18,000 + 9,500 + 5,000) / (20,000 + 5,000).
test "$(grep -c '^Employer .*: modification 1\.30$' out)" = "$employers"
test "$(grep -c ' 2023-07-01 *3,000\.00 *2,000\.00 *1,000\.00$' out)" = "$((employers * 9))"
test "$(grep -c '^    C[0-9]*-0$' out)" = "$employers"

# It's rated again under a plan of 200,001 bands, top band first. Only the employers' own has a limit.
awk 'BEGIN {
  print "from_cents,below_cents,weight,ballast_cents,loss_limit_cents,max_mod"
  print "4000000,,1,0,,"
  for (from = 3999980; from >= 0; from -= 20) {
    printf "%d,%d,%s\n", from, from + 20, (from == 2000000 ? "0.5,500000,250000,1.2" : "1,0,,")
  }
}' > plan.csv

"$PROGRAM" p.csv c.csv v.csv --split-point 200000 --plan plan.csv \
  --values-total "$((employers * 15000000))" > out

# Those claims now count at 2,500 dollars, which gives (18,000 + 7,250 + 5,000) / (20,000 + 5,000).
test "$(grep -c '^  Before maximum  *1\.21 ' out)" = "$employers"
test "$(grep -c '^Employer .*: modification 1\.20$' out)" = "$employers"
test "$(grep -c '^    C[0-9]*-[1-9], valued at 3,000\.00$' out)" = "$((employers * 9))"

# Last, claims 1 to 4 are medical-only until 2024, and the others only from then on.
awk -F, 'NR == 1 { print $0 ",medical_only"; next }
  { print $0 "," (($1 ~ /-[1-4]$/) == ($2 < "2024-01-01") ? "yes" : "no") }' v.csv > marked.csv

"$PROGRAM" p.csv c.csv marked.csv --split-point 200000 --plan plan.csv --medical-share 0.3 \
  --values-total "$((employers * 15000000))" > out

# Four count at 900 dollars and five at the limit: (13,600 + 6,250 + 5,000) / (20,000 + 5,000).
test "$(grep -c '^Employer .*: modification 0\.99$' out)" = "$employers"
test "$(grep -c '^  Medical only, counted at 0\.3:$' out)" = "$employers"
test "$(grep -c '^  C[0-9]*-[1-4]  *2023-07-01  *900\.00 ' out)" = "$((employers * 4))"
test "$(grep -c '^    C[0-9]*-[1-9], valued at 3,000\.00$' out)" = "$((employers * 9))"
