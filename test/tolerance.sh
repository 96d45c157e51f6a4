#!/bin/sh
# Runs the built program, $PROGRAM, on a million differing positions. It runs in an empty folder.
set -e

# Prints a 1001 x 1001 array, given its values below, on and above the diagonal, and that at (700, 3).
array() {
  awk -v below="$1" -v on="$2" -v above="$3" -v odd="$4" 'BEGIN {
    print "%%MatrixMarket matrix array real general\n1001 1001"
    for (j = 1; j <= 1001; j++) for (i = 1; i <= 1001; i++)
      printf "%s\n", (i == 700 && j == 3 ? odd : i > j ? below : i == j ? on : above)
  }'
}

expect_line() { grep -qxF -- "$1" out || { echo "expected '$1' in: $(cut -c -99 out)"; exit 1; }; }
compare_different() { code=0; "$PROGRAM" compare "$@" > out || code=$?; [ "$code" = 1 ]; }

# One real difference is found among the round-off.
array 1 1 1 1 > ones.mtx
array 1.0000000000000002 1.0000000000000004 0.99999999999999989 1.25 > noisy.mtx
compare_different ones.mtx noisy.mtx --rel-tol 1e-12
expect_line 'different matrices: 1,002,001 positions differ, 1 beyond tolerance'
expect_line '  (700, 3): 1 versus 1.25'

"$PROGRAM" check noisy.mtx --rel-tol 1e-12 > out
expect_line '  nearest:       symmetric, 500,500 pairs differ, 1 beyond tolerance'
expect_line '    (700, 3) is 1.25 but (3, 700) is 0.99999999999999989'

# Each of these differences would take a trillion digits to write out.
array -1e-999999999999 0 1e-999999999999 -2e-999999999999 > tiny.mtx
compare_different ones.mtx tiny.mtx --abs-tol 1
expect_line 'different matrices: 1,002,001 positions differ, 500,500 beyond tolerance'
[ "$(sed -n 2p out)" = '  (700, 3): 1 versus -2e-999999999999' ]

# The tenth worst has 300,000 digits, and only its last sets it apart from a million others.
{
  array 3 3 3 3 | head -n 11
  printf '2.%0300000d\n' 1
  array 2 2 2 2 | tail -n +13
} > long.mtx
compare_different ones.mtx long.mtx --rel-tol 0
sed -n 11p out | grep -q '^  (10, 1): 1 versus 2\.0*1$'
expect_line '  and 1001991 more'
