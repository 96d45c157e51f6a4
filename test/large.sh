#!/bin/sh
# Runs the built program, $PROGRAM, on a matrix of a million entries. It runs in an empty folder.
set -e

# A symmetric matrix, listed backward and in full, with each half spelled differently.
awk -v n=500001 'BEGIN {
  print "%%MatrixMarket matrix coordinate real general"
  print n, n, 2 * (n - 1)
  for (i = n - 1; i >= 1; i--) { print i, i + 1, i ".250"; print i + 1, i, i "25D-02" }
}' > full.mtx

awk -v n=500001 'BEGIN {
  print "%%MatrixMarket matrix coordinate real symmetric"
  print n, n, n - 1
  for (i = 1; i < n; i++) print i + 1, i, i ".25"
}' > expected.mtx

"$PROGRAM" check full.mtx > report
grep -q 'symmetry: *symmetric$' report

"$PROGRAM" rewrite full.mtx -o half.mtx
cmp expected.mtx half.mtx

"$PROGRAM" compare full.mtx half.mtx > verdict
grep -qx 'same matrix' verdict

awk -v n=500001 'BEGIN {
  print "%%MatrixMarket matrix coordinate real general"
  print n, n, 2 * (n - 1)
  for (i = 1; i < n; i++) { print i + 1, i, i ".25"; print i, i + 1, i ".25" }
}' > both.mtx

"$PROGRAM" rewrite half.mtx --portable -o portable.mtx
cmp both.mtx portable.mtx

# Both counts in a problem are given in full.
sed '1s/general/symmetric/' full.mtx > halves.mtx
"$PROGRAM" rewrite halves.mtx --duplicates sum -o once.mtx 2> problems
cmp expected.mtx once.mtx
grep -q 'both halves of 500000 pairs are listed, and sum counts each pair once$' problems

{ cat expected.mtx; echo '1 2 9'; } > disagreeing.mtx
"$PROGRAM" rewrite disagreeing.mtx --repair -o general.mtx 2> problems
grep -q '(2, 1) disagrees with (1, 2), so 499999 mirrors are left out$' problems
