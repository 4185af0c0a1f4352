#!/bin/sh
# Tests the output and exit codes of the built program, $PROGRAM. It runs in an empty folder.
set -eu

# Runs a command, saves what it prints in the files out and err, and checks its exit code.
expect_exit() {
  expected_code=$1
  shift
  code=0
  "$@" > out 2> err || code=$?
  if [ "$code" != "$expected_code" ]; then
    echo "$*: expected exit code $expected_code, but got $code: $(cat err)"
    exit 1
  fi
}

expect_text() {
  grep -qF -- "$2" "$1" || { echo "expected '$2' in $1, but got: $(cat "$1")"; exit 1; }
}

printf 'length | 1609.344 | 0 | miles\nlength | 1000 | 0 | km\n' > units

echo 'We ran 12 miles (19 km).' > good
expect_exit 0 "$PROGRAM" --units units good
expect_text err '1 pair: 1 ok'

echo 'We ran 12 miles (25 km).' > bad
expect_exit 1 "$PROGRAM" --units units < bad
expect_text out 'stdin:1:8: wrong: 12 miles (25 km)'
expect_text out 'suggest 19 km'

expect_exit 2 "$PROGRAM" --units units missing
expect_text err 'no such file or folder'

expect_exit 0 "$PROGRAM" --help
expect_text out usage
