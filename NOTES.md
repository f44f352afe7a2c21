# Notes

## Open questions about the spec
- **Does a routine call's wait end when it's put through, or when the physician gets to it?** Here
  it ends when it's put through. A run of urgent calls can keep one physician busy for any length
  of time, so no plan could promise the other reading. In the same way, an urgent call is put
  through at once even if the physician is busy, and its time is added to their work.
- **Does time off duty count as sleep?** Here it does: the second physician sleeps until the
  handover, and the first sleeps after it, once their own work is done. So the night in the file
  should be the hours in which both could be in bed.
- **What if set rounds are further apart than the limit?** They're refused. No round is added that
  the scheduler didn't ask for.

## Rules that must always hold
1. An urgent call is never delayed to protect sleep.
2. A routine call never waits beyond the stated limit.
3. No call is lost, or given to both physicians.
4. Every chance is exact: it's what you'd get by listing every night that could happen.
5. Each physician's longest-rest chances total exactly one.
6. The chosen handover gives the worse-off physician the best chance among the times compared.
