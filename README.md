# Four Unbroken Hours

This command is for whoever schedules a hospital's on-call nights. You tell it how likely calls are
through the night, and it gives the exact chance that each physician gets an unbroken stretch of
sleep. It compares ways to hold routine calls for set rounds, and times for one physician to hand
over to another, and tells you which is fairest. Urgent calls are never held.

## Planning a night

### 1. Write the night's file
The file is a CSV with a row for each quarter hour of the night, in order, and it may cross
midnight. Each row gives the chance of an urgent call and of a routine call, written like `0.06`,
`6%` or `3/50`. Sleep off duty counts, so include just the hours when both physicians could be in
bed.

The examples below use examples/ward.csv, which is a night from 23:00 to 07:00. It begins:

```csv
time,urgent,routine
23:00,6%,25%
23:15,6%,25%
23:30,5%,22%
```

### 2. Run the command
Build the program once, from this folder:

```sh
stet build -o tmp/unbroken
```

Suppose that an urgent call takes 30 minutes, a routine call takes 5, falling asleep again takes 15,
and no routine call may wait more than 180. This compares rounds every hour, rounds every two hours,
and rounds at 01:00 and 04:00:

```sh
tmp/unbroken examples/ward.csv --urgent 30 --routine 5 --settle 15 --limit 180 \
  --every 60 --every 120 --rounds 01:00,04:00
```

The report begins:

```text
Chance of 4h of unbroken sleep between 23:00 and 07:00

Routine calls             No handover  Fairest handover  First physician  Second physician  Average hold  Calls left at end
as they come                   24.37%             02:45           97.61%            90.16%       0.0 min                0.0
in rounds every 1h             25.00%             02:45           97.88%            98.00%      37.3 min                1.1
in rounds every 2h             23.25%             02:45           97.93%            98.00%      66.7 min                1.9
in rounds at 01:00,04:00       31.45%             02:45           97.93%            98.00%      83.1 min                2.4

Fairest: hand over at 02:45, with routine calls in rounds every 2h.
The worse-off physician's chance is 97.93%.
```

### 3. Read the advice
The line that starts with "Fairest:" is the advice. It names the plan and the handover time that are
best for the worse-off physician, and then for the other. A tie goes to the shorter average hold,
and then to the first row.

The table has a row for each plan, and the first is always to put routine calls through as they
come.

- "No handover" is the chance for one physician who takes the whole night.
- "Fairest handover" is the plan's best time to hand over, and the next two columns give each
  physician's chance with it.
- "Average hold" is how long a routine call is held before it's put through, with each quarter hour
  weighted by its routine chance.
- "Calls left at end" is how many routine calls the next shift can expect to find still held,
  including any that wait for a round or for quiet hours to end just then. They cost neither
  physician any sleep, and affect no ranking.

The smallest gain is enough to win. So if another row has a shorter hold, and lowers neither chance
by as much as 1/10000, a line that starts with "Nearly as fair" names it. If several do, it names
the one with the shortest hold, and then the first. The example of quiet hours below has such a
line.

The report goes on with the fairest plan's chances at every handover time, and then with each
physician's chance of each length of longest rest.

## The odds can be too hopeful
The odds are exact for this picture of a night:

- A quarter hour has at most one urgent call and one routine call, at its start. Every call is
  independent of the others.
- Both physicians begin the night asleep, and sleep whenever they can, on duty or off.
- Calls are handled one at a time, and falling asleep starts when the last is done. Their order
  doesn't change the odds, so an urgent call can interrupt a round.
- A call's wait ends when it's put through to the physician, even one who is still busy.
- A round wakes the physician on duty only if a call is held for it. Calls that are still held when
  the night ends are put through then.

**A real call can come later in its quarter hour, and keep the physician up later.** The command in
step 2 gives the first physician 97.61% as they come, and 97.93% with rounds every two hours. In a
separate simulation where calls come at any moment, those are about 93.2% and 95.9%. For a cautious
figure, add 15 minutes to `--settle`. This does so for the same two plans and the same handover:

```sh
tmp/unbroken examples/ward.csv --urgent 30 --routine 5 --settle 30 --limit 180 \
  --every 120 --handovers 02:45
```

The report begins:

```text
Chance of 4h of unbroken sleep between 23:00 and 07:00

Routine calls       No handover  Fairest handover  First physician  Second physician  Average hold  Calls left at end
as they come             20.50%             02:45           87.84%            90.16%       0.0 min                0.0
in rounds every 2h       22.35%             02:45           95.93%            98.00%      66.7 min                1.9
```

## Finding the best round times
`--search 3` tries every plan of one, two or three rounds that keeps the limit. Here the goal is
five hours of sleep:

```sh
tmp/unbroken examples/ward.csv --urgent 30 --routine 5 --settle 15 --limit 180 \
  --goal 300 --search 3
```

The report begins:

```text
Chance of 5h of unbroken sleep between 23:00 and 07:00

Routine calls                   No handover  Fairest handover  First physician  Second physician  Average hold  Calls left at end
as they come                         10.55%             02:45           60.92%            59.58%       0.0 min                0.0
in rounds at 00:30,01:00,04:00       25.60%             02:30           89.22%            88.58%      75.5 min                2.4
in rounds at 00:30,01:30,04:00       27.50%             02:30           88.08%            88.58%      70.0 min                2.4

Plans searched: 844
Best found for two physicians: in rounds at 00:30,01:00,04:00
Best found for one physician: in rounds at 00:30,01:30,04:00

Fairest: hand over at 02:30, with routine calls in rounds at 00:30,01:00,04:00.
The worse-off physician's chance is 88.58%.
```

The winner for two physicians gives the worse-off one the best chance at its fairest handover, and
then the other. The winner for one has the best "No handover" chance. A tie goes to the shorter
average hold, then to fewer rounds, and then to the earlier round where the plans first differ.

`--keep` and `--max-average` narrow the search and apply to no other row, so "Fairest:" and "Nearly
as fair" may name a plan that doesn't keep them. A search is refused at once if no plan could win,
or if it has over 20,000 plans.

The search above takes under a second on four cores, but two kinds of search are slow:

- Thousands of plans on a long shift can take minutes, even with one handover. Long limits, chances
  with many digits, and handling times that aren't multiples of five minutes all add to that. Use a
  smaller `--search`, or fix some rounds with `--keep`.
- If routine calls cost sleep under every plan, or under all those with short holds, each plan has
  to be tried with many handovers. Use `--handovers` to try fewer.

## Setting quiet hours
`--quiet FROM-TO` lets only urgent calls through between two of the night's quarter hours:

```sh
tmp/unbroken examples/ward.csv --urgent 30 --routine 5 --settle 15 --limit 360 \
  --every 60 --quiet 00:30-04:30
```

The report begins:

```text
Chance of 4h of unbroken sleep between 23:00 and 07:00, with quiet hours from 00:30 to 04:30

Routine calls       No handover  Fairest handover  First physician  Second physician  Average hold  Calls left at end
as they come             54.74%             02:45           97.94%            98.00%      43.7 min                0.0
in rounds every 1h       61.22%             02:45           97.94%            98.00%      83.6 min                1.1

Fairest: hand over at 02:45, with routine calls in rounds every 1h.
The worse-off physician's chance is 97.94%.
Nearly as fair, with a shorter hold: hand over at 02:45, with routine calls as they come.
```

A time is *inside* the quiet hours if it's after FROM and before TO, so a round may be at either.

- Under "as they come", a routine call that comes in at FROM or inside is held until TO.
- An `--every` round inside is put off until TO, where several make one round.
- `--search` tries, and counts, only plans with no round inside.
- A `--rounds` or `--keep` time inside is refused.

The handover may be inside, and work that was put through by FROM may keep a physician up after it.
The command is refused if the quiet hours would hold a call beyond `--limit`. So four quiet hours
need a limit of at least 240 minutes, which then applies to the whole night.

## All the options

| Option | Meaning |
|-|-|
| `--urgent MINUTES`, `--routine MINUTES` | How long each kind of call takes. Required. |
| `--settle MINUTES` | How long it takes to fall asleep again. Required. |
| `--limit MINUTES` | The longest that a routine call may wait. Required. |
| `--goal MINUTES` | The unbroken sleep to aim for, in whole quarter hours. The default is 240. |
| `--every MINUTES` | Compare rounds this far apart, from the start of the night. Can be repeated. |
| `--rounds TIMES` | Compare rounds at these times. Can be repeated. |
| `--handovers TIMES` | Compare just these handover times, and not every quarter hour. |
| `--briefing MINUTES` | How long both physicians are up for the handover. The default, 0, wakes neither. |
| `--quiet FROM-TO` | Let only urgent calls through between these times, such as `00:30-04:30`. |
| `--search COUNT` | Find the best times for up to this many rounds, from 1 to 95. |
| `--keep TIMES` | Search only the plans that include these rounds. Can be repeated. |
| `--max-average MINUTES` | The longest average hold that a winner of the search may have. |
| `--exact` | Print each chance, average hold and number of calls left as a fraction, with no rounding. |

With no `--every`, `--rounds`, `--search` or `--quiet`, it compares rounds that are as far apart as
the limit allows. Name the file `-` to read standard input. NOTES.md has the finer rules.

The exit code is 1 for a mistake in the file, 2 for a wrong option, a search that's refused or a
file that can't be read, and 3 if the output couldn't be written. If a pipe's reader goes away, it
ends quietly with 141.

## What's proved
The proofs hold for every night and all options. They start from the file and the options once those
have been read, and stop at the figures and choices that the report is written from.

**Callers are looked after.** An urgent call is put through in the quarter hour when it comes in,
and wakes the physician on duty. Under every plan that's compared, each routine call is put through
within `--limit`, though a physician who is busy may start it later. No call is lost: either all of
its work goes to just one physician, or it's still held when the night ends.

**Quiet hours are kept.** No plan that's compared or searched puts a routine call through inside
them, so only an urgent call or the handover can wake a physician then.

**It compares what you asked for.** The night, the lengths of time, the quiet hours, the handovers
and the plans are just those that you gave or their defaults, with "as they come" and any search's
winners. Each plan does what its name says, apart from the changes for quiet hours above. Except for
a search with no plan or too many, options are refused only if a time doesn't suit the night, a
round is given inside the quiet hours, or a call could be held beyond `--limit`. The default rounds
and handovers are never refused.

**The figures are exact until they're rounded.** Each chance is what you'd get by trying every way
that the night can go, by the rules in src/definition.stet, and each physician's longest-rest
chances total one. Finished work and the longest rest never add up to more than the night. The
average hold is exact and never exceeds `--limit`, and the calls left count just those still held at
the end.

**The advice is the fairest.** No handover that was compared is better for the worse-off physician
than a row's own, and no plan and handover are better for them than the "Fairest:" pair. Ties
between rows, and the row that's "Nearly as fair", are settled as step 3 says.

**A search finds the best.** It counts each plan that keeps `--limit`, COUNT, `--keep` and `--quiet`
once, and no other. Each winner is one of those and keeps `--max-average`, and no other such plan is
better or should have won a tie. A winner's figures are just what `--rounds` gives for its times.

## What's only tested
- Reading the file and the options is only tested, and so are the error messages, the exit codes and
  that a run finishes without crashing.
- So is writing the report: its wording and order, which figure goes in which place, reducing
  fractions and rounding. That includes whose odds are in the last table, not repeating a winner's
  row, and showing a hold of zero where no routine call is possible.
- Tests check which of a plan's handovers is chosen when several tie for the worse-off physician.
  That sets the other physician's chance, which "Fairest:" and "Nearly as fair" then go by.
- They check how long a search takes, and that it's refused promptly, and just when it has no plan
  that could win or too many.
- They check that the rules in src/definition.stet, which go by quarter hours, fit a night that's
  played out minute by minute. The main test runs the command on short random nights and options,
  and compares every line with a separate model that plays out each possible night.

## Working on the program
`stet prove` proves the claims, and `stet test --scripts` runs the tests, including the examples on
this page. slow/long_shifts.sh times three long searches, and is run by hand.

In src/, main.stet reads the options and the night, interpret.stet turns them into a question,
answer.stet runs the search and the advice, and report.stet writes the answer. fairness.stet decides
which of two choices is fairer. The claims measure the code against asked.stet, definition.stet,
standing.stet and ranking.stet. The tests of the whole command are in src/command/, by subject.
