# Four Unbroken Hours

Gives the exact chance that an on-call physician gets an unbroken stretch of sleep. It compares
ways to hold routine calls for set rounds, and times to hand over between two physicians, and finds
the fairest. It can also search for the best round times, and show what quiet hours are worth.

## Running it

    stet build -o tmp/unbroken
    tmp/unbroken examples/ward.csv --urgent 30 --routine 5 --settle 15 --limit 180 \
      --every 60 --every 120 --rounds 01:00,04:00

The report begins:

    Chance of 4h of unbroken sleep between 23:00 and 07:00

    Routine calls             No handover  Fairest handover  First physician  Second physician  Average hold  Calls left at end
    as they come                   24.37%             02:45           97.61%            90.16%       0.0 min                0.0
    in rounds every 1h             25.00%             02:45           97.88%            98.00%      37.3 min                1.1
    in rounds every 2h             23.25%             02:45           97.93%            98.00%      66.7 min                1.9
    in rounds at 01:00,04:00       31.45%             02:45           97.93%            98.00%      83.1 min                2.4

    Fairest: hand over at 02:45, with routine calls in rounds every 2h.
    The worse-off physician's chance is 97.93%.

"No handover" is the chance for one physician who takes the whole night. "Average hold" is how long
a routine call is held before it's put through, with each quarter hour weighted by its routine
chance. "Calls left at end" is how many routine calls the next shift can expect to find still held.
They cost neither physician any sleep, and affect no ranking.

"Fairest:" names the row that's best for the worse-off physician, and then for the other. A tie goes
to the shorter average hold. The smallest gain is enough to win, so the report also points out any
row with a shorter hold that lowers neither chance by as much as 1/10000. With
`--limit 180 --goal 180` and no rounds given, it says:

    Fairest: hand over at 02:00, with routine calls in rounds every 3h.
    The worse-off physician's chance is >99.99%.
    Nearly as fair, with a shorter hold: hand over at 02:00, with routine calls as they come.

For the fairest plan, the report goes on with both physicians' chances at every handover time, and
then their chances of each length of longest rest.

The file is a CSV with a row for each quarter hour of the night, in order. A row gives the chance of
an urgent call and of a routine call, each written like `0.06`, `6%` or `3/50`. Name the file `-` to
read standard input.

    time,urgent,routine
    23:00,6%,25%
    23:15,6%,25%

| Option | Meaning |
|-|-|
| `--urgent MINUTES`, `--routine MINUTES` | How long each kind of call takes. Required. |
| `--settle MINUTES` | How long it takes to fall asleep again. Required. |
| `--limit MINUTES` | The longest that a routine call may wait. Required. |
| `--goal MINUTES` | The unbroken sleep to aim for, in whole quarter hours. The default is 240. |
| `--every MINUTES` | Compare rounds this far apart, from the start of the night. Can be repeated. |
| `--rounds TIMES` | Compare rounds at these times. Can be repeated. |
| `--handovers TIMES` | Compare just these handover times, and not every quarter hour. |
| `--briefing MINUTES` | How long both physicians are up for the handover. The default, 0, wakes neither. |
| `--quiet FROM-TO` | Let only urgent calls through between these times, such as `00:30-04:30`. |
| `--search COUNT` | Find the best times for up to this many rounds, from 1 to 95. |
| `--keep TIMES` | Search only the plans that include these rounds. Can be repeated. |
| `--max-average MINUTES` | The longest average hold that a winner of the search may have. |
| `--exact` | Print each chance, average hold and number of calls left as a fraction, with no rounding. |

With no `--every`, `--rounds`, `--search` or `--quiet`, it compares rounds that are as far apart as
the limit allows. The exit code is 1 for a mistake in the file, 2 for a wrong option, a search
that's refused or a file that can't be read, and 3 if the output couldn't be written. If a pipe's
reader goes away, it ends quietly with 141.

## Setting quiet hours

    tmp/unbroken examples/ward.csv --urgent 30 --routine 5 --settle 15 --limit 360 \
      --every 60 --quiet 00:30-04:30

The report begins:

    Chance of 4h of unbroken sleep between 23:00 and 07:00, with quiet hours from 00:30 to 04:30

    Routine calls       No handover  Fairest handover  First physician  Second physician  Average hold  Calls left at end
    as they come             54.74%             02:45           97.94%            98.00%      43.7 min                0.0
    in rounds every 1h       61.22%             02:45           97.94%            98.00%      83.6 min                1.1

Both times fall on the night's quarter hours. FROM may be the night's start and TO its end, even on
a whole day. A time is *inside* if it's after FROM and before TO, and no plan puts a routine call
through then:

- Under "as they come", a routine call that comes in at FROM or inside is held until TO.
- An `--every` round inside is put off until TO, where several make one round.
- `--search` tries, and counts, only plans with no round inside.
- A `--rounds` or `--keep` time inside is refused.

Urgent calls and the handover are as they would be without it. `--limit` still holds, so the command
is refused if the quiet hours are longer than the limit, or if putting off a round would hold a call
beyond it. Above, a call at 00:00 waits until 04:30, so the limit has to be at least 270.

## Finding the best round times

    tmp/unbroken examples/ward.csv --urgent 30 --routine 5 --settle 15 --limit 180 \
      --goal 300 --search 3

This searches every plan of one, two or three rounds that keeps the limit. Its report begins:

    Chance of 5h of unbroken sleep between 23:00 and 07:00

    Routine calls                   No handover  Fairest handover  First physician  Second physician  Average hold  Calls left at end
    as they come                         10.55%             02:45           60.92%            59.58%       0.0 min                0.0
    in rounds at 00:30,01:00,04:00       25.60%             02:30           89.22%            88.58%      75.5 min                2.4
    in rounds at 00:30,01:30,04:00       27.50%             02:30           88.08%            88.58%      70.0 min                2.4

    Plans searched: 844
    Best found for two physicians: in rounds at 00:30,01:00,04:00
    Best found for one physician: in rounds at 00:30,01:30,04:00

    Fairest: hand over at 02:30, with routine calls in rounds at 00:30,01:00,04:00.
    The worse-off physician's chance is 88.58%.

The winner for two physicians gives the worse-off one the best chance at its fairest handover, and
then the other. The winner for one has the best "No handover" chance. A tie goes to the shorter
average hold, then to fewer rounds, and then to the earlier rounds. `--keep` and `--max-average`
narrow the search, and leave the other rows alone.

A search is refused at once if no plan could win, or if it has over 20,000 plans. These times were
measured on four cores, and some runs took twice as long:

| Night | Options | Plans | Time |
|-|-|-:|-:|
| The example | `--limit 180 --goal 300 --search 3` | 844 | 0.2 s |
| The example | `--limit 180 --goal 60 --search 3` | 844 | 0.2 s |
| The example | `--limit 480 --goal 300 --search 3` | 4,991 | 1.2 s |
| The example | `--limit 180 --goal 300 --search 4` | 13,279 | 2.6 s |
| The example | `--limit 180 --goal 60 --search 4` | 13,279 | 2.9 s |
| 19:00 to 07:00 | `--urgent 23 --routine 7 --settle 12 --limit 360 --search 3` | 9,454 | 15 s |
| 16:00 to 08:00 | `--limit 360 --search 3` | 5,930 | 9 s |
| 08:00 to 08:00 | `--limit 720 --search 2` | 1,223 | 10 s |
| 08:00 to 08:00 | `--limit 525 --search 3` | 15,390 | 90 s |
| An uneven day | `--limit 720 --goal 720 --search 2` | 1,223 | 35 s |
| An uneven day | `--limit 525 --goal 720 --search 3 --handovers 12:00` | 15,390 | 5 min |
| An uneven day | `--limit 1440 --goal 720 --search 95 --handovers 12:00 --quiet 01:45-22:15` | 16,383 | 10 min |

The nights that are given by their times have 4% urgent and 15% routine throughout, and the
example's handling times unless others are shown. The uneven day is the whole day in
test/largest.sh, with its handling times, and the last two searches used 110 MB.

A plan is only tried with a handover if it could win with the rest that urgent calls alone would
leave. So the searches above that take 9 to 15 s take about as long as with only the winning
handover. These searches are still slow:

- Thousands of plans on a long shift take minutes, even with one handover, since every plan is
  tried for one physician. Long limits, chances with many digits, and handling times that aren't
  multiples of five minutes all add to that. Use a smaller `--search`, or `--keep`.
- If routine calls cost sleep under every plan, or under all those with short holds, those plans are
  tried with each handover that urgent calls alone don't rule out. That can take many times as long.
  Use `--handovers` to try fewer.

## What it assumes
The odds are exact for this picture of a night:

- A quarter hour has at most one urgent call and one routine call, at its start. Every call is
  independent of the others.
- Both physicians begin the night asleep, and sleep whenever they can, on duty or off.
- Calls are handled one at a time, and falling asleep starts when the last is done. Their order
  doesn't change the odds, so an urgent call can interrupt a round.
- A call's wait ends when it's put through to the physician, even one who is still busy.
- A round wakes the physician on duty only if a call is held for it. Calls that are still held when
  the night ends are put through then.

**The odds can be too hopeful.** The file can't say when in its quarter hour a call comes, and one
that comes later than the start keeps the physician up later. On the example,
`--limit 180 --every 120` gives the first physician 97.93%, or 97.61% as they come. In a simulation
where calls come at any moment, those are about 95.9% and 93.2%. Adding 15 minutes to `--settle`
gives a cautious figure: with `--settle 30` and the same handover, they're 95.93% and 87.84%.

NOTES.md has the finer rules.

## What's proved, and what's tested
The proofs start from the file and the options once they've been read, and stop at the figures and
choices that the report is written from.

Proved, for every night and all options:

- The report is worked out from the night and the options that were read, with nothing changed on
  the way.
- The plans compared are "as they come", those that were asked for (or the default rounds) and any
  search's winners, and no others.
- Each plan has its rounds at the times that its name gives, except that an `--every` round inside
  the quiet hours is put off until they end.
- "As they come" holds a routine call only if it comes in at the start of the quiet hours or inside
  them, and then holds it until they end.
- The handover times compared are just those in `--handovers`, or else every quarter hour that
  leaves each physician some of the night. The goal, the other lengths of time and the quiet hours
  are those given.
- Apart from a search's `no plan` and `too many`, options that were read are refused only if a time
  doesn't suit the night, a `--rounds` or `--keep` time is inside the quiet hours, or a plan could
  hold a routine call beyond `--limit`. The default rounds and handovers are never refused.
- Under every plan that's compared, each routine call is put through within `--limit`. A physician
  who is busy may start it later.
- Under every plan that's compared or searched, no routine call is put through inside the quiet
  hours. Only an urgent call or the handover can wake a physician then, but a routine call that was
  put through at their start or earlier can still keep one up.
- An urgent call is put through in the quarter hour when it comes in, and wakes the physician on
  duty.
- No call is lost. Either its whole handling time goes to exactly one of the two physicians, or it's
  still held when the night ends, and costs neither of them anything.
- The work that a physician finishes and their longest rest never add up to more than the night.
- Each chance is what you'd get by trying every way that the night can go, by the rules in
  src/definition.stet.
- Each physician's longest-rest chances total exactly one, before they're rounded.
- For each plan, no handover time that was compared is better for the worse-off physician than the
  chosen one.
- The "Fairest:" line is written from a plan and a time that were compared, and no other pair of
  them is better for the worse-off physician.
- Of the rows that tie for that physician, it names one that's best for the other, then one with the
  shortest hold, and then the first. So no row with the same two chances has a shorter hold.
- A row is chosen as "Nearly as fair" just if one qualifies, and it's the one with the shortest
  hold, and then the first.
- Each average hold is exact before it's rounded, and none exceeds `--limit`.
- Each row's calls left at the end are exact before they're rounded. However the night goes, they
  count just the calls that are still held when it ends.
- "Plans searched" counts each plan that keeps `--limit`, COUNT, `--keep` and `--quiet` once, and no
  other.
- Each winner is one of those plans, and keeps `--max-average`. No other such plan is better by that
  winner's measure, or should have won a tie with it. Skipping plans at a handover doesn't change
  that.
- A winner's figures are just what `--rounds` gives for the same times.

Only tested:

- That a search is refused just when no plan could win or there are over 20,000, and promptly.
- Reading the file and the options, and printing the report once it's written.
- Which of a plan's handovers is chosen when several tie for the worse-off physician. That choice
  sets the other physician's chance in its row, which "Fairest:" and "Nearly as fair" then go by.
- How long a search takes. test/easy_goals.sh checks searches with many ties, and
  slow/long_shifts.sh, which is run by hand, checks three long shifts.
- Writing the report: its wording and order, which figure goes in which place, reducing fractions
  and rounding. That includes asking for the right two physicians' odds in the last table, not
  repeating a winner's row, and showing a hold of zero where no routine call is possible.
- That the rules in src/definition.stet, which go by quarter hours, fit a night that's played out
  minute by minute.
- The error messages and exit codes, and that a run finishes without crashing.

The main test runs the command on random nights and options, and compares every line of the report,
or the refusal of a plan, with a separate model that plays out each possible night minute by minute.
Those nights are up to four and a half hours long, with up to eight calls in doubt and any number
that are certain. A whole day is compared too, and a short night in which every call is in doubt.
Searches are compared in the same way, on nights of up to nine quarter hours, where the model tries
every set of rounds. Both are compared with and without quiet hours.

Without a search, the example takes under a tenth of a second. Longer nights, limits and decimals
take longer. The slowest such input tried, a whole day with a day-long limit and chances of 17
digits, took about half a minute and 180 MB. Another, with 18 digits, took 520 MB, with quiet hours
or without.
