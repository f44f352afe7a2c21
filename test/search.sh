#!/bin/sh
# Runs the built program on the largest searches that it accepts, and on some that it must refuse.
set -eu
. "$(dirname "$0")/write_night.sh"

write_night 0 24 '3.$hour%,0.1234567890123$hour$minute' > day.csv
handling='--urgent 23 --routine 7 --settle 12'

# Trying the plans before refusing would take hours.
expect_prompt_refusal() {
  complaint=$1
  shift
  code=0
  timeout 30 "$PROGRAM" day.csv $handling "$@" > out 2> err || code=$?
  if [ "$code" != 2 ] || [ -s out ] || ! grep -qF -- "$complaint" err; then
    echo "$*: expected '$complaint' and exit code 2, but got $code: $(cat err)"
    exit 1
  fi
}

expect_prompt_refusal 'too many' --limit 1440 --search 95
expect_prompt_refusal 'too many' --limit 30 --search 50
expect_prompt_refusal 'too many' --limit 1440 --search 95 --max-average 0
expect_prompt_refusal 'no plan' --limit 30 --search 46
expect_prompt_refusal 'no plan' --limit 60 --search 23 --keep 23:45
expect_prompt_refusal 'no plan of the 15390 searched' --limit 525 --search 3 --max-average 20
expect_prompt_refusal 'too many' --limit 30 --search 50 --quiet 23:15-23:45
expect_prompt_refusal 'no plan' --limit 30 --search 47 --quiet 23:15-23:45
expect_prompt_refusal 'no plan' --limit 1440 --search 95 --quiet 00:00-00:00

# With 49 quarter hours to choose from, there are 49 + 1,176 + 18,424 plans of up to three rounds.
# One more quarter hour makes 20,875.
search="$handling --limit 1440 --goal 705 --handovers 06:00 --search 3"
head -n 52 day.csv | "$PROGRAM" - $search 2>&1 | grep -q 'too many'
head -n 51 day.csv > night.csv
"$PROGRAM" night.csv $search --exact > searched
grep -qx 'Plans searched: 19649' searched

# A quarter hour that's inside the quiet hours doesn't count toward too many.
head -n 52 day.csv | "$PROGRAM" - $search --quiet 03:00-03:30 > quiet
grep -qx 'Plans searched: 19649' quiet

# Each winner's row is the one that --rounds gives for its times.
for physicians in 'two physicians' 'one physician'; do
  times=$(sed -n "s/^Best found for $physicians: in rounds at //p" searched)
  "$PROGRAM" night.csv ${search% --search 3} --rounds "$times" --exact > given
  row=$(grep "^in rounds at $times " given | tr -s ' ')
  test -n "$row"
  tr -s ' ' < searched | grep -qxF "$row"
done
