# Four Unbroken Hours

Gives the exact chance that an on-call physician gets an unbroken stretch of sleep. It compares
ways to hold routine calls for set rounds, and times to hand over between two physicians, and finds
the fairest.

## Running it

    stet build -o tmp/unbroken
    tmp/unbroken examples/ward.csv --urgent 30 --routine 5 --settle 15 --limit 180 \
      --every 60 --every 120 --rounds 01:00,04:00

The report begins:

    Chance of 4h of unbroken sleep between 23:00 and 07:00

    Routine calls             No handover  Fairest handover  First physician  Second physician  Average hold
    as they come                   24.37%             02:45           97.61%            90.16%       0.0 min
    in rounds every 1h             25.00%             02:45           97.88%            98.00%      37.3 min
    in rounds every 2h             23.25%             02:45           97.93%            98.00%      66.7 min
    in rounds at 01:00,04:00       31.45%             02:45           97.93%            98.00%      83.1 min

    Fairest: hand over at 02:45, with routine calls in rounds every 2h.
    The worse-off physician's chance is 97.93%.

"No handover" is the chance for one physician who takes the whole night. "Average hold" is how long
a routine call is held, until its round or the night's end, with each quarter hour weighted by its
routine chance. For the fairest plan, the report goes on with both physicians' chances at every
handover time, and then their chances of each length of longest rest.

The file is a CSV with a row for each quarter hour of the night, in order. A row gives the chance of
an urgent call and of a routine call, each written like `0.06`, `6%` or `3/50`. Name the file `-` to
read standard input.

    time,urgent,routine
    23:00,6%,25%
    23:15,6%,25%

| Option | Meaning |
|-|-|
| `--urgent MINUTES`, `--routine MINUTES` | How long each kind of call takes. Required. |
| `--settle MINUTES` | How long it takes to fall asleep again. Required. |
| `--limit MINUTES` | The longest that a routine call may wait. Required. |
| `--goal MINUTES` | The unbroken sleep to aim for, in whole quarter hours. The default is 240. |
| `--every MINUTES` | Compare rounds this far apart, from the start of the night. Can be repeated. |
| `--rounds TIMES` | Compare rounds at these times. Can be repeated. |
| `--handovers TIMES` | Compare just these handover times, and not every quarter hour. |
| `--briefing MINUTES` | How long both physicians are up for the handover. The default, 0, wakes neither. |
| `--exact` | Print each chance and average hold as a fraction, with no rounding. |

With neither `--every` nor `--rounds`, it compares rounds that are as far apart as the limit allows.
The exit code is 1 for a mistake in the file, 2 for a wrong option or a file that can't be read, and
3 if the output couldn't be written. If a pipe's reader goes away, it ends quietly with 141.

## What it assumes
The odds are exact for this picture of a night:

- A quarter hour has at most one urgent call and one routine call, at its start. Every call is
  independent of the others.
- Both physicians begin the night asleep, and sleep whenever they can, on duty or off.
- Calls are handled one at a time, and falling asleep starts when the last is done. Their order
  doesn't change the odds, so an urgent call can interrupt a round.
- A call's wait ends when it's put through to the physician, even one who is still busy.
- A round wakes the physician on duty only if a call is held for it. Calls that are still held when
  the night ends are put through then.

NOTES.md has the finer rules, and the open questions.

## What's proved, and what's tested
The proofs start from the file and the options once they've been read, and stop at the figures and
choices that the report is written from.

Proved, for every night and all options:

- The report is worked out from the night and the options that were read, with nothing changed on
  the way.
- The plans compared are just those that were asked for, or the default, and "as they come". Each
  has its rounds at the times that its option gives, through to the night's last quarter hour.
- The handover times compared are just those in `--handovers`, or else every quarter hour that
  leaves each physician some of the night. The goal and the other lengths of time are those given.
- Options that were read are refused only if a time doesn't suit the night, or a plan could hold a
  routine call beyond `--limit`. The default rounds and handovers are never refused.
- Under every plan that's compared, no routine call is held beyond `--limit`.
- An urgent call is put through in the quarter hour when it comes in, and wakes the physician on
  duty.
- The switchboard loses no call, and each one's whole handling time goes to exactly one of the two
  physicians. A call that's still held when the night ends costs neither of them anything.
- The work that a physician finishes and their longest rest never add up to more than the night.
- Each chance is what you'd get by trying every way that the night can go, by the rules in
  src/definition.stet.
- Each physician's longest-rest chances total exactly one, before they're rounded.
- For each plan, no handover time that was compared is better for the worse-off physician than the
  chosen one.
- The "Fairest:" line is written from a plan and a time that were compared, and no other pair of
  them is better for the worse-off physician.

Only tested:

- Reading the file and the options, and printing the report once it's written.
- Which of several choices wins when they tie for the worse-off physician.
- Writing the report: its wording and order, which figure goes in which place, reducing fractions
  and rounding. That includes asking for the right two physicians' odds in the last table.
- That the rules in src/definition.stet, which go by quarter hours, fit a night that's played out
  minute by minute.
- The error messages and exit codes, and that a run finishes without crashing.

The main test runs the command on random nights and options, and compares every line of the report,
or the refusal of a plan, with a separate model that plays out each possible night minute by minute.
Those nights are up to four and a half hours long, with up to eight calls in doubt and any number
that are certain. A whole day is compared too, and a short night in which every call is in doubt.

The example takes under a tenth of a second. Longer nights, limits and decimals take longer. The
slowest input tried, a whole day with a day-long limit and chances of 17 digits, took about half a
minute and 180 MB.
