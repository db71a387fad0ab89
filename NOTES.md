# Notes

## Open questions about the spec
- **Should a later stage wait when the one before it finishes early?** The spec wakes every task
  "as late as it safely can", so it waits, and background work gets the gap. Running it at once
  would leave the input delay the same and miss slightly fewer refreshes.
- **Is a late frame dropped or shown?** It's finished and shown at the next refresh that it can
  make, since dropping would freeze the screen whenever drawing is slow.
- **How many processors are there?** One is assumed, so there's one frame in the chain at a time.

## Rules that must always hold
1. A frame is never shown before all its stages finish.
2. Frames never appear out of order.
3. Each task is woken at most once for a given refresh.
4. After a miss, the chain aims at a future refresh and builds no backlog.
5. A task is woken as late as its recent running times allow, and background work never keeps the
   processor once a task is due.
6. The report counts every reported refresh, as either shown or missed.
7. Scheduling takes no more memory as time goes on, and no timestamp can crash it.
