#!/bin/sh
# Runs the built program on a whole day, with handling times that share no factor, so that the
# physician may fall asleep at any minute.
set -eu
. "$(dirname "$0")/write_night.sh"

write_night 0 24 '3.$hour%,1/$((hour + 7))' > day.csv
"$PROGRAM" day.csv --urgent 23 --routine 7 --settle 12 --limit 240 --goal 720 --exact > out

# Every handover is compared, and one is chosen.
test "$(grep -c '^[0-9][0-9]:[0-9][0-9] ' out)" = 95
test "$(grep -c '<- fairest' out)" = 1

# In the last table's first row, "or longer" is the total of all of a physician's chances.
test "$(grep -A 1 '^Longest rest' out | awk 'NR == 2 { print $3, $5 }')" = "1 1"

# Quiet hours may take up the whole day, so that every routine call is held until its end.
"$PROGRAM" day.csv --urgent 23 --routine 7 --settle 12 --limit 1440 --goal 720 \
  --quiet 00:00-00:00 --every 15 > quiet
grep -q '^Chance of 12h .*, with quiet hours from 00:00 to 00:00$' quiet

# Every round is put off until then too, so the two rows have the same figures.
figures=$(sed -n 's/^as they come  *//p' quiet)
test -n "$figures"
test "$(sed -n 's/^in rounds every 15m  *//p' quiet)" = "$figures"
