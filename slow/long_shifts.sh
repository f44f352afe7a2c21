#!/bin/sh
# Times searches of long shifts, which takes over a minute, so the gate doesn't run it. Run it on an
# idle machine, with the built program's full path in PROGRAM.
set -eu
. "$(dirname "$0")/../test/write_night.sh"

folder=$(mktemp -d)
trap 'rm -r "$folder"' EXIT
cd "$folder"

# Prints how many milliseconds the search took.
time_search() {
  report=$1
  shift
  start=$(date +%s%N)
  "$PROGRAM" night.csv "$@" > "$report"
  echo $((($(date +%s%N) - start) / 1000000))
}

# Trying every handover may take half as long again as trying just the one that wins.
check_shift() {
  first_hour=$1 hours=$2 handover=$3 plans=$4 for_two=$5 for_one=$6
  shift 6
  write_night "$first_hour" "$hours" 4%,15% > night.csv
  one=$(time_search one "$@" --handovers "$handover")
  all=$(time_search all "$@")
  echo "$hours hours: $all ms, and $one ms with only the handover at $handover"
  for report in one all; do
    grep -qx "Plans searched: $plans" $report
    grep -qx "Best found for two physicians: in rounds at $for_two" $report
    grep -qx "Best found for one physician: in rounds at $for_one" $report
  done

  test $((2 * all)) -le $((3 * one))
}

check_shift 19 12 23:00 9454 22:00,01:00,04:00 01:00 \
  --urgent 23 --routine 7 --settle 12 --limit 360 --search 3
check_shift 16 16 21:00 5930 20:00,00:00,04:00 20:00,02:00 \
  --urgent 30 --routine 5 --settle 15 --limit 360 --search 3
check_shift 8 24 16:30 1223 16:00,00:00 20:00 \
  --urgent 30 --routine 5 --settle 15 --limit 720 --search 2
