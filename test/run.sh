#!/bin/sh
# Tests the output and exit codes of the built program, $PROGRAM. It runs in an empty folder.
set -eu

# Runs a command, saves what it prints in the files out and err, and checks its exit code.
expect_exit() {
  expected_code=$1
  shift
  code=0
  "$@" > out 2> err || code=$?
  if [ "$code" != "$expected_code" ]; then
    echo "$*: expected exit code $expected_code, but got $code: $(cat err)"
    exit 1
  fi
}

expect_text() {
  grep -qF -- "$2" "$1" || { echo "expected '$2' in $1, but got: $(cat "$1")"; exit 1; }
}

echo '0,0 3,0 3,1 2,1 2,3 1,3 1,1 0,1' > in
expect_exit 0 "$PROGRAM" in
expect_text out 'rectangle 1,1 2,3'
expect_text out 'minimum: 2 ='

echo '0,0 1,0 1,1 2,1 2,2 1,2 1,1 0,1' > pinched
expect_exit 1 "$PROGRAM" < pinched
expect_text err 'touches itself at 1,1'

expect_exit 2 "$PROGRAM" missing
expect_text err 'no such file or folder'

expect_exit 0 "$PROGRAM" --help
expect_text out usage

# Not every system has this device, which refuses all writes.
if [ -c /dev/full ]; then
  for argument in in --help -h; do
    expect_exit 3 sh -c '"$PROGRAM" "$1" > /dev/full' sh "$argument"
    expect_text err 'the output is incomplete'
  done
fi
