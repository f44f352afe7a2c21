# Reviews

## 2027-01-09, at 87aeac3 (after `--quiet`)
**No bug found.**

### What was tried
- 3,270 random command lines against a model written for this review from the spec, the tickets and
  NOTES.md. All 1,613 reports matched line for line, and the other 1,657 were rightly refused. They
  had nights of 2 to 96 quarter hours, starts at any minute, handling times up to a day, briefings,
  searches with `--keep` and `--max-average`, and quiet hours, also at a whole day's start and end.
- Odd files: a byte order mark, CRLF, blank rows, extra and reordered columns, stray quotes, decimal
  commas, 12-hour times, the same night twice, a row cut short, a link, a folder, and the program's
  own report piped back in. Also about 50 odd chances and times, and 35 odd or wrong options. Each
  was read rightly or refused with a clear message, and nothing panicked.
- Searches on nights of 8, 12, 16 and 24 hours, and a whole day of 17-digit chances with `--exact`.

### For the owner to decide
README.md or NOTES.md names each of these, but each could hurt a user. All were run with
`--urgent 30 --routine 5 --settle 15`, and the times are from four cores.

1. **A search on a long shift takes minutes at the default goal, and prints nothing meanwhile.**
   These nights have 4% urgent and 15% routine in every quarter hour:

   | Night | Options | Plans | Time |
   |-|-|-:|-:|
   | 16:00 to 08:00 | `--limit 360 --search 3` | 5,930 | 95 s |
   | 08:00 to 08:00 | `--limit 720 --search 2` | 1,223 | 160 s |
   | 08:00 to 08:00 | `--limit 525 --search 3` | 15,390 | stopped after 7 min |

   Without `--search`, the second takes 1.2 s, and shows that "as they come" already gives both
   physicians 100%. With `--handovers 16:30` it finds the same winners in 22 s. README.md warns of
   this only for a whole day, and its times for one are with `--goal 720`. Is that wait acceptable?
2. **Calls that are held until the night ends cost nobody, so a long limit rewards leaving them.**
   On examples/ward.csv, `--limit 480 --search 3` says that the best for one physician is a single
   round at 23:15 (86.36%, against 24.37% as they come). That leaves about five calls for 07:00.
   `--limit 240 --quiet 03:00-07:00` gains in the same way. Only "Average hold" hints at it. Should
   the report say how many calls are left for the morning?
3. **Four quiet hours can give no chance of four hours' sleep, even with no urgent calls.** Take
   23:00 to 07:00, with no urgent calls and a routine one in every quarter hour.
   `--limit 240 --quiet 00:30-04:30 --every 30` gives 0.00% for "No handover" in both rows, as the
   last call before the quiet hours keeps the physician up past 00:30. That follows the ticket, but
   a ward may think that it has promised four hours. Should the report point it out?
4. **Quiet hours loosen the limit for the whole night** (the open question in NOTES.md). A ward with
   a three-hour limit and four quiet hours has to give `--limit 240`. On examples/ward.csv,
   `--limit 240 --quiet 03:00-07:00 --search 1` then recommends holding a 23:00 call until 03:00,
   which is four hours, and all before the quiet hours begin.
