#!/bin/sh
# Tests the output and exit codes of the built program, $PROGRAM. It runs in an empty folder.
set -eu

# Runs a command, saves what it prints in the files out and err, and checks its exit code.
expect_exit() {
  expected_code=$1
  shift
  code=0
  "$@" > out 2> err || code=$?
  if [ "$code" != "$expected_code" ]; then
    echo "$*: expected exit code $expected_code, but got $code: $(cat err)"
    exit 1
  fi
}

expect_text() {
  grep -qF -- "$2" "$1" || { echo "expected '$2' in $1, but got: $(cat "$1")"; exit 1; }
}

printf 'time,folder,desk,event\n2027-01-04 09:00,F1,Mayor,in\n' > scans.csv
expect_exit 0 "$PROGRAM" - trays '2027-01-04 10:00' --csv < scans.csv
expect_text out 'Mayor,F1,normal,2027-01-04 09:00,60'
expect_text err 'the scans end at 2027-01-04 09:00'

if [ -w /dev/full ]; then
  expect_exit 3 sh -c '"$PROGRAM" scans.csv folders > /dev/full'
  expect_text err 'the output is incomplete'
fi

echo 'noon,F1,Mayor,stamp' >> scans.csv
expect_exit 1 "$PROGRAM" scans.csv gaps
expect_text err 'line 3'

expect_exit 2 "$PROGRAM" missing gaps
expect_text err 'no such file or folder'

expect_exit 0 "$PROGRAM" --help
expect_text out usage

expect_exit 0 "$PROGRAM" - desks --csv < "$(dirname "$0")/../examples/town-hall.csv"
expect_text out 'Intake,oldest first,'
expect_text out 'Mayor,most urgent first,'
expect_text out 'Planning,newest first,'
expect_text out 'Treasury,no clear habit,'
