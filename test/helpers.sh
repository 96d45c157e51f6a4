# What the scripts share. Each expectation that isn't met says why, and ends the script.

# Runs a command, saves what it prints in the files out and err, and checks its exit code.
expect_exit() {
  expected_code=$1
  shift
  code=0
  "$@" > out 2> err || code=$?
  [ "$code" = "$expected_code" ] || fail "$*: expected exit code $expected_code, but got $code" err
}

# expect_text FILE TEXT: the text is somewhere in the file.
expect_text() { grep -qF -- "$2" "$1" || fail "expected '$2'" "$1"; }

# expect_line FILE LINE: one of the file's lines is just this.
expect_line() { grep -qxF -- "$2" "$1" || fail "expected the line '$2'" "$1"; }

# expect_line_at FILE NUMBER LINE: so is the line with this number. It may be very long.
expect_line_at() {
  [ "$(sed -n "$2p" "$1")" = "$3" ] || fail "expected line $2 to be '$(printf %.160s "$3")'" "$1"
}

# expect_same EXPECTED FILE: the two files have the same bytes.
expect_same() { cmp "$1" "$2" || fail "expected the same as $1" "$2"; }

# fail MESSAGE FILE: shows the message and the start of the file.
fail() {
  printf '%s\n%s begins:\n' "$1" "$2"
  head -n 20 "$2" | cut -c -160
  exit 1
}
