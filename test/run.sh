#!/bin/sh
# Tests the output and exit codes of the built program, $PROGRAM. It runs in an empty folder.
set -eu

# Runs a command, saves what it prints in the files out and err, and checks its exit code.
expect_exit() {
  expected_code=$1
  shift
  code=0
  "$@" > out 2> err || code=$?
  if [ "$code" != "$expected_code" ]; then
    echo "$*: expected exit code $expected_code, but got $code: $(cat err)"
    exit 1
  fi
}

expect_line() {
  grep -qE -- "$2" "$1" || { echo "expected '$2' in $1, but got: $(cat "$1")"; exit 1; }
}

printf 'sale eggs 8 each for 1\n' > eggs
expect_exit 0 "$PROGRAM" eggs
expect_line out '^eggs +8 +each +1\.00 +0\.12$'

printf 'sale eggs one\n' > wrong
expect_exit 1 "$PROGRAM" wrong
expect_line err '^farm-ledger: wrong:1: '

expect_exit 2 "$PROGRAM" missing
expect_line err 'no such file or folder'

# A pipe can be one of several files.
expect_exit 0 sh -c 'cat eggs | "$PROGRAM" eggs /dev/stdin'
[ "$(grep -c '^eggs ' out)" = 2 ] || { echo "expected two reports, but got: $(cat out)"; exit 1; }

if [ -w /dev/full ]; then
  expect_exit 3 sh -c '"$PROGRAM" eggs > /dev/full'
fi

# Which form wins depends on the machine, but both must have taken some time.
expect_exit 0 "$PROGRAM" --compare eggs
time_taken='[0-9.]*[1-9][0-9.]* us'
expect_line out "^eggs +1 +arithmetic +$time_taken +$time_taken "
expect_line out "^eggs +1 +whole job +$time_taken +$time_taken "
expect_line out '^For the arithmetic, '

printf 'member Ana 1\nsale eggs 8\ndelivery Ana 3\nreserve 25\n' > paid
expect_exit 0 "$PROGRAM" --payout --compare paid
expect_line out '^Ana +3\.00 +6\.00 +0\.00 +0\.00 +6\.00 +0\.00$'
expect_line out "^paid +4 +arithmetic +$time_taken +$time_taken "
expect_line out "^paid +4 +whole job +$time_taken +$time_taken "

# A refusal doesn't wait for the ledgers before it to be timed, which would take a minute.
set --
for _ in $(seq 60); do set -- "$@" eggs; done
expect_exit 1 timeout 20 "$PROGRAM" --compare "$@" wrong
expect_line err '^farm-ledger: wrong:1: '
