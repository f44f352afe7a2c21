#!/bin/sh
# Runs the built program on a whole day, with handling times that share no factor, so that the
# physician may fall asleep at any minute.
set -eu

echo time,urgent,routine > day.csv
for hour in $(seq 0 23); do
  for minute in 00 15 30 45; do
    echo "$hour:$minute,3.$hour%,1/$((hour + 7))" >> day.csv
  done
done

"$PROGRAM" day.csv --urgent 23 --routine 7 --settle 12 --limit 240 --goal 720 --exact > out

# Every handover is compared, and one is chosen.
test "$(grep -c '^[0-9][0-9]:[0-9][0-9] ' out)" = 95
test "$(grep -c '<- fairest' out)" = 1

# In the last table's first row, "or longer" is the total of all of a physician's chances.
test "$(grep -A 1 '^Longest rest' out | awk 'NR == 2 { print $3, $5 }')" = "1 1"
