#!/bin/sh
# Tests the output and exit codes of the built program, $PROGRAM. It runs in an empty folder.
set -eu
. "$(dirname "$0")/write_night.sh"

# Runs a command, saves what it prints in the files out and err, and checks its exit code.
expect_exit() {
  expected_code=$1
  shift
  code=0
  "$@" > out 2> err || code=$?
  if [ "$code" != "$expected_code" ]; then
    echo "$*: expected exit code $expected_code, but got $code: $(cat err)"
    exit 1
  fi
}

expect_text() {
  grep -qF -- "$2" "$1" || { echo "expected '$2' in $1, but got: $(cat "$1")"; exit 1; }
}

# Four hours from 23:00, with a one in ten chance of an urgent call in the first quarter hour.
write_night 23 4 0,0 | sed 's/^23:00,0,/23:00,10%,/' > night.csv
options='--urgent 30 --routine 5 --settle 15 --limit 120'

expect_exit 0 "$PROGRAM" night.csv $options
expect_text out "The worse-off physician's chance is 90.00%."

printf '\377' > binary.csv
expect_exit 1 "$PROGRAM" binary.csv $options
expect_text err "isn't UTF-8"

expect_exit 2 "$PROGRAM" missing $options
expect_text err 'no such file or folder'

# Whatever was asked for, output that's lost to a closed file or a full disk is reported.
for request in "night.csv $options" "night.csv $options --exact" --help -h 'night.csv --help'; do
  expect_exit 3 sh -c '"$@" >&-' sh "$PROGRAM" $request
  expect_text err 'the output is incomplete'
  if [ -w /dev/full ]; then
    expect_exit 3 sh -c '"$@" > /dev/full' sh "$PROGRAM" $request
    expect_text err 'the output is incomplete'
  fi
done

expect_exit 0 "$PROGRAM" --help
expect_text out usage
