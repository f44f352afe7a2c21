# Notes

## Open questions about the spec
None.

## Rules that must always hold
1. An urgent call is never delayed to protect sleep.
2. A routine call never waits beyond the stated limit, so no average hold exceeds it. Quiet hours
   never override the limit, and a command in which they would is refused.
3. No routine call is put through inside the quiet hours, under any plan that's compared or
   searched.
4. No call is lost, or given to both physicians.
5. Every chance, and each row's calls left at the end, is what you'd get by listing every night that
   could happen. Each physician's longest-rest chances total exactly one.
6. Every plan and handover time that's asked for is compared, or else the command is refused.
7. The chosen handover gives the worse-off physician the best chance among the times compared, and
   the "Fairest:" line gives the best among all the plans and times compared. No row with the same
   two chances has a shorter hold.
8. A search never settles for a good guess. Each winner is the best, by its own measure, of all the
   plans that keep `--limit`, `--search`, `--keep`, `--quiet` and `--max-average`, and its figures
   are just what `--rounds` gives for the same times.

## Other rules that a user would notice
These are the ones that neither SPEC.md nor README.md gives.

### The file and the options
- A night has from 2 to 96 quarter hours. On a night when the clocks change, write all of its times
  by one clock.
- Column names are in lower case, and other columns are ignored, but no two may have the same name.
  A blank chance is an error, and so is one with an exponent, such as `1E-05`.
- Lengths of time are whole minutes, up to a day. A call takes at least one minute.
- Rounds and handovers fall on the night's quarter hours, and each physician is on duty for at least
  one quarter hour.
- `--quiet` is given once at most, and FROM is earlier in the night than TO. On a whole day, the
  time when it starts and ends is the start as FROM, and the end as TO.

### Rounds, handovers and quiet hours
- A routine call in the quarter hour that begins with a round has missed it, and waits for the next.
- Rounds that are further apart than the limit are refused, and so are quiet hours that are longer
  than it, even where a routine call's chance is zero. The start and the end of the night count as
  rounds, and no round is added to mend a plan.
- A held call goes to whoever is on duty when it's put through, which at the handover time is the
  second physician. The first physician finishes any calls already put through to them.
- A briefing is added to each physician's work at the handover time. One who is still busy doesn't
  keep the other waiting.
- A plan with rounds has none at the end of the quiet hours, unless one is due then or is put off
  until then.

### Searches
- A searched plan has at least one round, and its rounds are after the night's start and before its
  end. Any other `--keep` time is refused. Kept times count toward COUNT, and one that's given twice
  counts once.
- A plan whose exact average hold is above `--max-average` can't win, but it counts as searched, and
  toward the 20,000.
- Without `--search`, both `--keep` and `--max-average` are refused.

### The report
- It lists "as they come", then each `--every` and then each `--rounds`, in the order given. A
  search's winners come last, the one for two physicians first. Each is named as `--rounds` would
  name it, with its times in the night's order, and is left out if a row already has that name. The
  same times in another order are another name.
- If a plan's handovers tie for the worse-off physician, the one that's better for the other wins,
  then the one nearest the middle of the night, and then the earlier one.
- Every ranking goes by the exact figures, and by the worse chance and the better one, whichever
  physician has which. Each row is judged at its own fairest handover.
- The average hold is zero if no routine call is possible. It and the calls left are printed with
  one decimal, and halves round up.
- 100.00% means certain and 0.00% impossible. A chance that would round to either is printed as
  `>99.99%` or `<0.01%`.
- Rests are rounded down to whole quarter hours, and a length that's impossible for both physicians
  has no row. A goal that's longer than the night has a chance of zero.
