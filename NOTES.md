# Notes

## Open questions about the spec
None.

## Rules that must always hold
1. An urgent call is never delayed to protect sleep.
2. A routine call never waits beyond the stated limit. Quiet hours never override it, and a command
   in which they would is refused.
3. No call is lost, or given to both physicians.
4. Every chance is exact: it's what you'd get by listing every night that could happen. So are each
   row's calls left at the end.
5. Each physician's longest-rest chances total exactly one.
6. The chosen handover gives the worse-off physician the best chance among the times compared, and
   the "Fairest:" line gives the best among all the plans and times compared. No row with the same
   two chances has a shorter hold.
7. Every plan and handover time that's asked for is compared, or else the command is refused.
8. No plan that could have won a search is better than a winner, by that winner's measure. The
   search never settles for a good guess.
9. A winner keeps `--limit`, the count in `--search`, `--keep` and `--max-average`.
10. A winner's figures are just what `--rounds` gives for the same times.
11. No plan's average hold exceeds the limit.
12. Under every plan that's compared or searched, no routine call is put through inside the quiet
    hours.
13. Without `--quiet`, no report is affected by the rules for quiet hours.

## Other rules that a user would notice
- A call's wait ends when it's put through, even if the physician is busy and starts it later. So a
  round can use up the whole limit before they start.
- Sleep off duty counts, so the night in the file should be the hours when both could be in bed.
- Set rounds that are further apart than the limit are refused. No round is added to mend them.
- A night has from 2 to 96 quarter hours, and may cross midnight. On a night when the clocks change,
  write all of its times by one clock.
- Column names are in lower case, and other columns are ignored, but no two may have the same name.
  A blank chance is an error, and so is one with an exponent, such as `1E-05`.
- Lengths of time are whole minutes, up to a day. A call takes at least one minute.
- Rounds and handovers fall on the starts of the night's quarter hours, and each physician is on
  duty for at least one quarter hour.
- A routine call in the quarter hour that begins with a round has missed it, and waits for the next.
  So no two rounds may be further apart than the limit, even where a routine call's chance is zero.
  The start and the end of the night count as rounds.
- A held call goes to whoever is on duty when it's put through, which at the handover time is the
  second physician. The first physician finishes any calls already put through to them.
- A briefing is added to each physician's work at the handover time. One who is still busy doesn't
  keep the other waiting.
- Rests are rounded down to whole quarter hours. A goal is whole quarter hours too, so this doesn't
  change its chance. A goal that's longer than the night has a chance of zero.
- If handovers tie for the worse-off physician, the one that's better for the other wins, then the
  one nearest the middle of the night, and then the earlier one.
- The report lists "as they come", then each `--every` and then each `--rounds`, in the order given.
  A search's winners come last, the one for two physicians first. Each is named as `--rounds` would
  name it, with its times in the night's order, and is left out if a row already has that name. The
  same times in another order are another name.
- Rows are ranked by the same two chances, whichever physician has which. A tie goes to the shorter
  exact average hold, and then to the first in the report.
- "Nearly as fair" names a row whose exact average hold is shorter than the chosen row's. At its own
  fairest handover, neither its worse chance nor its better one may be 1/10000 or more below the
  chosen row's. The shortest such hold is named, and then the first in the report. If no row
  qualifies, there's no line.
- The average hold is how long a routine call in each quarter hour would be held, until its round,
  the end of the quiet hours or the night's end, weighted by the routine chances. It's zero if no
  routine call is possible. It's printed with one decimal, and halves round up.
- "Calls left at end" is the expected number of routine calls held until the night's end, including
  those held for a round then, or by quiet hours that end then. It's printed with one decimal, and
  halves round up. It affects no ranking.
- A search tries every plan that has from one to COUNT rounds, keeps the limit, includes the
  `--keep` times and has no round inside the quiet hours. Its rounds are after the night's start and
  before its end, and any other `--keep` time is refused. Kept times count toward COUNT, and one
  that's given twice counts once.
- A plan whose exact average hold is above `--max-average` counts as searched, but can't win.
- The winner for two physicians is best for the worse-off one at its fairest handover, and then for
  the other. The winner for one has the best "No handover" chance. For both, a tie goes to the
  shorter average hold, then to fewer rounds, and then to the earlier round where they first differ.
- A search replaces the default rounds. `--keep` and `--max-average` apply to no other row, so
  "Fairest:" and "Nearly as fair" may name a plan that doesn't keep them. Without `--search`, both
  options are refused.
- A search is refused if no plan could win, as when the whole night is quiet. One with over 20,000
  plans is refused as `too many`, whatever `--max-average` says.
- `--quiet FROM-TO` is given once at most. Both times are on the night's quarter hours, and FROM is
  earlier in the night. On a whole day, the time when it starts and ends is the start as FROM, and
  the end as TO. A time is inside if it's after FROM and before TO, so a round may be at either.
- With quiet hours, "as they come" holds a routine call that comes in at FROM or inside until TO.
  An `--every` round inside is put off until TO, where several make one round. There's no round at
  TO otherwise, unless one was due then. A `--rounds` or `--keep` time inside is refused, and the
  default rounds are left out.
- Quiet hours that are longer than the limit are refused, even where a routine call's chance is
  zero. So four quiet hours need `--limit 240` or more, which then applies to the whole night. Work
  that was put through by FROM may run on into them, and a handover may be inside.
- 100.00% means certain and 0.00% impossible. A chance that would round to either is printed as
  `>99.99%` or `<0.01%`. A length of rest that's impossible for both physicians has no row.
