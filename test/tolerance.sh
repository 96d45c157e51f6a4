#!/bin/sh
# Runs the built program, $PROGRAM, on a million differing positions. It runs in an empty folder.
set -eu
. "$(dirname "$0")/helpers.sh"

# Prints a 1001 x 1001 array, given its values below, on and above the diagonal, and that at (700, 3).
array() {
  awk -v below="$1" -v on="$2" -v above="$3" -v odd="$4" 'BEGIN {
    print "%%MatrixMarket matrix array real general\n1001 1001"
    for (j = 1; j <= 1001; j++) for (i = 1; i <= 1001; i++)
      printf "%s\n", (i == 700 && j == 3 ? odd : i > j ? below : i == j ? on : above)
  }'
}

# One real difference is found among the round-off.
array 1 1 1 1 > ones.mtx
array 1.0000000000000002 1.0000000000000004 0.99999999999999989 1.25 > noisy.mtx
expect_exit 1 "$PROGRAM" compare ones.mtx noisy.mtx --rel-tol 1e-12
expect_line out 'different matrices: 1,002,001 positions differ, 1 beyond tolerance'
expect_line out '  (700, 3): 1 versus 1.25'

expect_exit 0 "$PROGRAM" check noisy.mtx --rel-tol 1e-12
expect_line out '  nearest:       symmetric, 500,500 pairs differ, 1 beyond tolerance'
expect_line out '    (700, 3) is 1.25 but (3, 700) is 0.99999999999999989'

# Each of these differences would take a trillion digits to write out.
array -1e-999999999999 0 1e-999999999999 -2e-999999999999 > tiny.mtx
expect_exit 1 "$PROGRAM" compare ones.mtx tiny.mtx --abs-tol 1
expect_line out 'different matrices: 1,002,001 positions differ, 500,500 beyond tolerance'
expect_line_at out 2 '  (700, 3): 1 versus -2e-999999999999'

# The tenth worst has 300,000 digits, and only its last sets it apart from a million others.
long=$(printf '2.%0300000d' 1)
{
  array 3 3 3 3 | head -n 11
  echo "$long"
  array 2 2 2 2 | tail -n +13
} > long.mtx
expect_exit 1 "$PROGRAM" compare ones.mtx long.mtx --rel-tol 0
expect_line_at out 11 "  (10, 1): 1 versus $long"
expect_line out '  and 1001991 more'
