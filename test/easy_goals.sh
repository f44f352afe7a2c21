#!/bin/sh
# Where the goal is easy to meet, many plans and handovers tie. A search should then cost little more
# than it would if the scheduler had known the winning handover.
set -eu
. "$(dirname "$0")/write_night.sh"

# Prints the milliseconds of CPU time that a search takes, which other scripts hardly affect.
cost_of() {
  report=$1
  shift
  ("$PROGRAM" night.csv --urgent 13 --routine 4 --settle 9 --limit 240 --search 3 "$@" > "$report"
    times) | awk 'NR == 2 { split($1, time, /[ms]/); print int((time[1] * 60 + time[2]) * 1000) }'
}

# Prints the "Fairest handover" of the plan with this name. It's the third column of the report's
# first table, where two or more spaces come between columns.
fairest_handover() {
  awk -F '  +' -v plan="$2" '$1 == plan { print $3 }' "$1"
}

for urgent in 0 4%; do
  write_night 0 9 '$urgent,1/$((hour + 3))' > night.csv
  for goal in 45 120; do
    for extra in '' '--briefing 20' '--quiet 01:00-02:30' '--keep 03:00' '--max-average 90'; do
      all=$(cost_of all --goal $goal $extra)
      winner=$(sed -n 's/^Best found for two physicians: //p' all)
      handover=$(fairest_handover all "$winner")
      one=$(cost_of one --goal $goal $extra --handovers "$handover")
      test "$(grep '^Best found' one)" = "$(grep '^Best found' all)"

      # This leaves room for a noisy machine, and for the report's table of every handover.
      if [ "$all" -gt $((3 * one + 200)) ]; then
        echo "$urgent urgent, --goal $goal $extra: $all ms, but $one ms with only $handover"
        failed=1
      fi
    done
  done
done

exit "${failed:-0}"
