#!/bin/sh
# Runs the built program, $PROGRAM, on the README's examples. It starts in an empty folder.
set -eu
example=$(dirname "$0")/../example

rate() {
  "$PROGRAM" "$example/policies.csv" "$example/claims.csv" "$1" \
    --split-point 1850000 --weight 0.2 --ballast 3000000
}

rate "$example/valuations.csv" > out
diff "$example/worksheets.txt" out

"$PROGRAM" "$example/policies.csv" "$example/claims.csv" "$example/valuations.csv" \
  --split-point 1850000 --plan "$example/plan.csv" > out
diff "$example/plan_worksheets.txt" out

"$PROGRAM" "$example/policies.csv" "$example/claims.csv" "$example/marked_valuations.csv" \
  --split-point 1850000 --weight 0.2 --ballast 3000000 --medical-share 0.3 > out
diff "$example/medical_worksheets.txt" out

# A valuation after the policy's date changes nothing.
{ cat "$example/valuations.csv"; echo C-101,2025-07-02,1; } > later.csv
rate later.csv > out
diff "$example/worksheets.txt" out

# A second value for one day is refused, and nothing is printed.
{ cat "$example/valuations.csv"; echo C-101,2025-07-01,1; } > conflict.csv
code=0
rate conflict.csv > out 2> err || code=$?
test "$code" = 1
test ! -s out
echo 'mods: conflict.csv:9: claim C-101 has a different value for 2025-07-01 on line 3' | diff - err

# Output that's lost is reported.
if [ -w /dev/full ]; then
  code=0
  rate "$example/valuations.csv" > /dev/full 2> err || code=$?
  echo "a full disk gave exit code $code: $(cat err)"
  test "$code" = 3
fi
