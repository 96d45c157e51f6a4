#!/bin/sh
# Runs the built program, $PROGRAM, on a matrix of a million entries. It runs in an empty folder.
set -eu
. "$(dirname "$0")/helpers.sh"

# A symmetric matrix, listed backward and in full, with each half spelled differently.
awk -v n=500001 'BEGIN {
  print "%%MatrixMarket matrix coordinate real general"
  print n, n, 2 * (n - 1)
  for (i = n - 1; i >= 1; i--) { print i, i + 1, i ".250"; print i + 1, i, i "25D-02" }
}' > full.mtx

awk -v n=500001 'BEGIN {
  print "%%MatrixMarket matrix coordinate real symmetric"
  print n, n, n - 1
  for (i = 1; i < n; i++) print i + 1, i, i ".25"
}' > expected.mtx

expect_exit 0 "$PROGRAM" check full.mtx
expect_line out '  symmetry:      symmetric'

expect_exit 0 "$PROGRAM" rewrite full.mtx -o half.mtx
expect_same expected.mtx half.mtx

expect_exit 0 "$PROGRAM" compare full.mtx half.mtx
expect_line out 'same matrix'

awk -v n=500001 'BEGIN {
  print "%%MatrixMarket matrix coordinate real general"
  print n, n, 2 * (n - 1)
  for (i = 1; i < n; i++) { print i + 1, i, i ".25"; print i, i + 1, i ".25" }
}' > both.mtx

expect_exit 0 "$PROGRAM" rewrite half.mtx --portable -o portable.mtx
expect_same both.mtx portable.mtx

# Both counts in a problem are given in full.
but='the header says symmetric, but'
sed '1s/general/symmetric/' full.mtx > halves.mtx
expect_exit 0 "$PROGRAM" rewrite halves.mtx --duplicates sum -o once.mtx
expect_same expected.mtx once.mtx
expect_line err "mtx: halves.mtx: $but both halves of 500000 pairs are listed, and sum counts each pair once"

{ cat expected.mtx; echo '1 2 9'; } > disagreeing.mtx
expect_exit 0 "$PROGRAM" rewrite disagreeing.mtx --repair -o general.mtx
expect_line err "mtx: disagreeing.mtx: $but (2, 1) disagrees with (1, 2), so 499999 mirrors are left out"
