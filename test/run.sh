#!/bin/sh
# Tests the output and exit codes of the built program, $PROGRAM. It runs in an empty folder.
set -eu

# Runs a command, saves what it prints in the files out and err, and checks its exit code.
expect_exit() {
  expected_code=$1
  shift
  code=0
  "$@" > out 2> err || code=$?
  if [ "$code" != "$expected_code" ]; then
    echo "$*: expected exit code $expected_code, but got $code: $(cat err)"
    exit 1
  fi
}

expect_text() {
  grep -qF -- "$2" "$1" || { echo "expected '$2' in $1, but got: $(cat "$1")"; exit 1; }
}

printf 'link a 10\nflow f weight 2 demand 9\npath 1 a\nflow g demand 9\npath 1 a\n' > in.net
expect_exit 0 "$PROGRAM" rates in.net
expect_text out 'f     ~6.667   9.000  a           20/3'

sed 's/demand/minimum 6 demand/' in.net > overloaded.net
expect_exit 1 "$PROGRAM" rates - < overloaded.net
expect_text err 'guarantees overload a: they need 12, and it has 10'

sed 's/demand/minimum 1 demand/' in.net > guaranteed.net
expect_exit 4 "$PROGRAM" fail guaranteed.net a
expect_text out 'g loses its guarantee of 1'

expect_exit 2 "$PROGRAM" rates missing
expect_text err 'no such file or folder'

expect_exit 2 sh -c 'true | "$PROGRAM" rates -'
expect_text err 'fairshare: the file declares no flow'

if [ -w /dev/full ]; then
  expect_exit 3 sh -c '"$PROGRAM" rates in.net > /dev/full'
  expect_text err 'the output is incomplete'
  expect_exit 3 sh -c '"$PROGRAM" survey guaranteed.net > /dev/full'
fi

expect_exit 0 "$PROGRAM" --help
expect_text out usage
