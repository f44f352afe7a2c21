# Reviews

## 2027-01-09, at 87aeac3 (after `--quiet`)
**No bug found.**

### What was tried
- 3,270 random command lines against a model written for this review from the spec, the tickets and
  NOTES.md. All 1,613 reports matched line for line, and the other 1,657 were rightly refused. They
  had nights of 2 to 96 quarter hours, starts at any minute, handling times up to a day, briefings,
  searches with `--keep` and `--max-average`, and quiet hours, also at a whole day's start and end.
- Odd files: a byte order mark, CRLF, blank rows, extra and reordered columns, stray quotes, decimal
  commas, 12-hour times, the same night twice, a row cut short, a link, a folder, and the program's
  own report piped back in. Also about 50 odd chances and times, and 35 odd or wrong options. Each
  was read rightly or refused with a clear message, and nothing panicked.
- Searches on nights of 8, 12, 16 and 24 hours, and a whole day of 17-digit chances with `--exact`.

### For the owner to decide
README.md or NOTES.md names each of these, but each could hurt a user. All were run with
`--urgent 30 --routine 5 --settle 15`, and the times are from four cores.

1. **A search on a long shift takes minutes at the default goal, and prints nothing meanwhile.**
   These nights have 4% urgent and 15% routine in every quarter hour:

   | Night | Options | Plans | Time |
   |-|-|-:|-:|
   | 16:00 to 08:00 | `--limit 360 --search 3` | 5,930 | 95 s |
   | 08:00 to 08:00 | `--limit 720 --search 2` | 1,223 | 160 s |
   | 08:00 to 08:00 | `--limit 525 --search 3` | 15,390 | stopped after 7 min |

   Without `--search`, the second takes 1.2 s, and shows that "as they come" already gives both
   physicians 100%. With `--handovers 16:30` it finds the same winners in 22 s. README.md warns of
   this only for a whole day, and its times for one are with `--goal 720`. Is that wait acceptable?
2. **Calls that are held until the night ends cost nobody, so a long limit rewards leaving them.**
   On examples/ward.csv, `--limit 480 --search 3` says that the best for one physician is a single
   round at 23:15 (86.36%, against 24.37% as they come). That leaves about five calls for 07:00.
   `--limit 240 --quiet 03:00-07:00` gains in the same way. Only "Average hold" hints at it. Should
   the report say how many calls are left for the morning?
3. **Four quiet hours can give no chance of four hours' sleep, even with no urgent calls.** Take
   23:00 to 07:00, with no urgent calls and a routine one in every quarter hour.
   `--limit 240 --quiet 00:30-04:30 --every 30` gives 0.00% for "No handover" in both rows, as the
   last call before the quiet hours keeps the physician up past 00:30. That follows the ticket, but
   a ward may think that it has promised four hours. Should the report point it out?
4. **Quiet hours loosen the limit for the whole night** (the open question in NOTES.md). A ward with
   a three-hour limit and four quiet hours has to give `--limit 240`. On examples/ward.csv,
   `--limit 240 --quiet 03:00-07:00 --search 1` then recommends holding a 23:00 call until 03:00,
   which is four hours, and all before the quiet hours begin.

## 2027-01-09, at 0b0ca77 (a second look at the same code)
**No bug found.**

### What was tried
- 60 random searches on nights of 4 to 8 hours with calls in doubt throughout, some with `--quiet`,
  `--keep`, `--max-average` or a briefing. Every plan that could win, 8,972 in all, was given to
  `--rounds` and ranked separately. The counts, winners and holds agreed, and two searches were
  rightly refused.
- On the same nights, one change at a time. Moving the clock or respelling the chances changed no
  figure. Longer calls, settling, briefings or goals never helped. The rounded chances in the first
  and last tables matched `--exact`, and each physician's longest rests totalled one.
- A separate simulation of examples/ward.csv, which agreed to within its sampling error, and the 16
  cases in examples.jsonl and ticket.jsonl.
- examples/ward.csv cut short at every byte. Each cut was refused, or read as the shorter night that
  the first line then names. A last cell cut from `18%` to `1` is read as certain.
- A slow pipe, a named pipe, closed input, UTF-16, semicolons, three million rows, control characters
  in a file's name, one core, and calls of three hours on a whole day. Nothing panicked or hung.

### For the owner to decide
The four points above are still open. These too follow README.md or NOTES.md, but could hurt a user.
All were run with `--urgent 30 --routine 5 --settle 15`, unless other times are given.

5. **"Fairest:" will hold calls for hours to gain a chance too small to print.** On
   examples/ward.csv, `--limit 180 --goal 180` shows `>99.99%` and `100.00%` in both rows. It
   recommends rounds every 3h, with an average hold of 87.8 min, over "as they come", for a gain of
   about one night in eight billion. Take also 19:00 to 07:00, with 4% urgent and 15% routine, and
   `--limit 240`. It recommends a hold of 127.5 min, and a handover at 23:00 that splits the duty
   into four hours and eight, though the even split at 01:00 prints the same chances. Should so
   small a gain count as a tie, or should the report say how small it is?
6. **Counting each call at the start of its quarter hour flatters the first physician.** On
   examples/ward.csv, `--limit 180 --every 120` gives 97.93% and 98.00% with the handover at 02:45.
   In 400,000 simulated nights where a call may come at any moment of its quarter hour, they get
   about 96.0% and 98.0%, so the first misses the goal twice as often. Under "as they come", the
   first falls from 97.61% to about 93.2%. README.md gives the assumption, but not which way it
   leans. Should it?
7. **On a tie, "Fairest:" can choose the longer hold, even above `--max-average`.** On
   examples/ward.csv, give `--limit 180 --goal 300 --search 3 --max-average 70 --rounds 01:00,04:00`.
   The winner, at 01:00,04:00,05:45, gives both physicians exactly the chances of the given rounds,
   and holds calls for 68.0 min against 83.1. "Fairest:" names the given rounds, since they come
   first. Should a tie go to the shorter hold, as it does within a search?
8. **A physician who is busy at the handover or at a round delays nobody.** Take 23:00 to 07:00, with
   just one urgent call, certain at 01:45, and `--urgent 90`, so that it lasts until 03:15.
   `--limit 0 --briefing 15 --handovers 02:00` gives the second physician 100.00%, as if briefed
   alone at 02:00. If they had to wait up for the first, it would be 0%. With a certain routine call
   at 23:00 as well, `--limit 180` reports a hold of 180.0 min, though a lone physician gets to it
   after 255. The owner has settled the rule on waits. Is the one on briefings wanted too?
9. **The slow searches of point 1 also happen on a twelve-hour night.** On the night in point 5,
   `--limit 360 --search 3` (9,454 plans) takes 15 s. With `--urgent 23 --routine 7 --settle 12` it
   takes 76 s. With the chances also written as a script prints 15/365 and 55/365, to 16 decimals,
   it takes 162 s, against 0.4 s without `--search`. On examples/ward.csv, no `--search 3` that was
   tried took over 19 s, so that stays within the seconds that its ticket asked for.
