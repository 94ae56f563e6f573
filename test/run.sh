#!/bin/sh
# Tests the output and exit codes of the built program, $PROGRAM. It runs in an empty folder.
set -eu

# Runs a command, saves what it prints in the files out and err, and checks its exit code.
expect_exit() {
  expected_code=$1
  shift
  code=0
  "$@" > out 2> err || code=$?
  if [ "$code" != "$expected_code" ]; then
    echo "$*: expected exit code $expected_code, but got $code: $(cat err)"
    exit 1
  fi
}

expect_text() {
  grep -qF -- "$2" "$1" || { echo "expected '$2' in $1, but got: $(cat "$1")"; exit 1; }
}

exports="$(dirname "$0")/exports.py"
python3 "$exports" empty.ics
python3 "$exports" one.ics 'DTSTART:20270309T100000Z DURATION:PT1H'
cp one.ics same.ics

expect_exit 0 "$PROGRAM" same.ics one.ics --from 2027-01-01 --to 2027-12-31
expect_text out 'The calendars agree.'

expect_exit 1 "$PROGRAM" empty.ics one.ics --from 2027-01-01 --to 2027-12-31
expect_text out 'on 9 March 2027'

expect_exit 2 "$PROGRAM" missing.ics one.ics --from 2027-01-01 --to 2027-12-31
expect_text err 'no such file or folder'

expect_exit 2 "$PROGRAM" one.ics *.ics --from 2027-01-01 --to 2027-12-31
expect_text err '"one.ics" is given as both'

# A report that couldn't be written mustn't pass for one in which the calendars agree.
if [ -w /dev/full ]; then
  expect_exit 2 sh -c '"$PROGRAM" same.ics one.ics --from 2027-01-01 --to 2027-12-31 > /dev/full'
  expect_text err 'the report is incomplete'
fi

expect_exit 0 "$PROGRAM" --help
expect_text out usage
