# Notes

## Open questions about the spec
- **Does a routine call's wait end when it's put through, or when the physician gets to it?** Here
  it ends when it's put through. A run of urgent calls can keep one physician busy for any length
  of time, so no plan could promise the other reading. In the same way, an urgent call is put
  through at once even if the physician is busy, and its time is added to their work.
  The choice matters, because a round can use up the whole limit before the physician starts. With
  the README's night and handling times and `--limit 60`, the fairest plan is hourly rounds. Under
  it, some routine call isn't started within the hour on about 12% of nights, against 0.3% with no
  rounds (by simulation, with urgent calls first). It can happen with no urgent call too: of two
  30-minute calls held from 23:00 and 23:15 until 00:00, the second is started after 75 minutes.
  The alternative is to report that chance for each plan, or to leave a margin below the limit.
- **Does time off duty count as sleep?** Here it does: the second physician sleeps until the
  handover, and the first sleeps after it, once their own work is done. So the night in the file
  should be the hours in which both could be in bed. The alternative is to count only sleep on
  duty, and then only a handover at the very middle of an eight-hour night could give both four.
- **What if set rounds are further apart than the limit?** They're refused. No round is added that
  the scheduler didn't ask for.

## Rules that must always hold
1. An urgent call is never delayed to protect sleep.
2. A routine call never waits beyond the stated limit.
3. No call is lost, or given to both physicians.
4. Every chance is exact: it's what you'd get by listing every night that could happen.
5. Each physician's longest-rest chances total exactly one.
6. The chosen handover gives the worse-off physician the best chance among the times compared, and
   the "Fairest:" line gives the best among all the plans and times compared.
7. Every plan and handover time that's asked for is compared, or else the command is refused.

## Other rules that a user would notice
- A night has from 2 to 96 quarter hours, and may cross midnight. On a night when the clocks change,
  write all of its times by one clock.
- Column names are in lower case, and other columns are ignored, but no two may have the same name.
  A blank chance is an error, and so is one with an exponent, such as `1E-05`.
- Lengths of time are whole minutes, up to a day. A call takes at least one minute.
- Rounds and handovers fall on the starts of the night's quarter hours, and each physician is on
  duty for at least one quarter hour.
- A routine call in the quarter hour that begins with a round has missed it, and waits for the next.
  So no two rounds may be further apart than the limit, even where a routine call's chance is zero.
  The start and the end of the night count as rounds.
- A held call goes to whoever is on duty at its round, and a round at the handover time is the
  second physician's. The first physician finishes any calls already put through to them.
- A briefing is added to each physician's work at the handover time. One who is still busy doesn't
  keep the other waiting.
- Rests are rounded down to whole quarter hours. A goal is whole quarter hours too, so this doesn't
  change its chance. A goal that's longer than the night has a chance of zero.
- If handovers tie for the worse-off physician, the one that's better for the other wins, then the
  one nearest the middle of the night, and then the earlier one.
- The report lists "as they come", then each `--every` and then each `--rounds`, in the order given.
- Plans are ranked by the same two chances, and a tie goes to the first in the report. So routine
  calls are only held if that helps someone.
- 100.00% means certain and 0.00% impossible. A chance that would round to either is printed as
  `>99.99%` or `<0.01%`. A length of rest that's impossible for both physicians has no row.
