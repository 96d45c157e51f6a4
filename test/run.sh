#!/bin/sh
# Tests the output and exit codes of the built program, $PROGRAM. It runs in an empty folder.
set -eu
. "$(dirname "$0")/helpers.sh"

cat > report.mtx <<'END'
%%MatrixMarket matrix coordinate real general
% from a bug report
3 3 4
1 3 2.50
1 1 4.0E+00
3 1 0.25D+01
2 2 0.0
END

cat > expected <<'END'
%%MatrixMarket matrix coordinate real symmetric
% from a bug report
3 3 3
1 1 4
3 1 2.5
2 2 0
END

expect_exit 0 "$PROGRAM" rewrite - < report.mtx
expect_same expected out

expect_exit 0 "$PROGRAM" rewrite report.mtx -o small.mtx
expect_same expected small.mtx

# However the two are named, the output never replaces the input, and may replace any other file.
cp report.mtx original
ln -s report.mtx link.mtx
ln report.mtx hard.mtx
for input in report.mtx link.mtx hard.mtx /dev/stdin -; do
  for output in report.mtx "$PWD/report.mtx" link.mtx hard.mtx; do
    expect_exit 2 "$PROGRAM" rewrite "$input" --drop-zeros -o "$output" < report.mtx
    expect_text err 'names the input'
    expect_same original "$output"
  done

  cp original other.mtx
  expect_exit 0 "$PROGRAM" rewrite "$input" -o other.mtx < report.mtx
  expect_same expected other.mtx
done

expect_exit 2 "$PROGRAM" rewrite missing
expect_text err 'no such file or folder'

# A command whose output is lost hasn't done its job.
with_full_disk() { "$@" > /dev/full; }
for command in check rewrite 'compare small.mtx'; do
  expect_exit 2 with_full_disk "$PROGRAM" $command report.mtx
  expect_text err 'standard output: the disk is full'
done

expect_exit 0 "$PROGRAM" --help
expect_text out usage

for command in '' check compare; do
  expect_exit 0 "$PROGRAM" $command --help
  expect_text out --rel-tol
  expect_text out --abs-tol
done

for command in '' rewrite; do
  expect_exit 0 "$PROGRAM" $command --help
  expect_text out --portable
done
