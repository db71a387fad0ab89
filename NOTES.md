# Notes

## Open questions about the spec
None.

## Rules that must always hold
These hold across rests, switches of mode, statements and changes of rate.
1. A frame is never shown before all its stages finish, going by the refresh's stamp.
2. Frames never appear out of order.
3. Each task is woken once for each frame, and at most once for a given predicted refresh. Once a
   new rate is taken up, a time that a task was told under the old rate no longer stands for a
   refresh.
4. After a miss, the chain aims at a future refresh and builds no backlog.
5. A task is woken as late as its recent running times allow, and background work never keeps the
   processor once a task is due.
6. Each refresh that the host reports is counted exactly once, as shown, missed or idle, unless it's
   the very first or is ignored as a repeat.
7. Scheduling takes no more memory as time goes on, and no timestamp can crash it.
8. Take a clean display that changes to any steady rate, and a chain that draws continuously and
   fits the new period with its margin. Every refresh after the one at which the new rate is taken
   up shows a new frame. A change that's rightly stated, between the last old refresh and the first
   new one, costs at most one refresh, unless rule 3 needs more.
9. On demand, a frame begins only if a request is waiting, and the chain never rests while one is.
   So no request is lost.
10. For a host that only draws continuously, requests change no wakeup, and nothing about a frame
    but its response time.

## Other rules
These are the ones that neither SPEC.md nor README.md gives.

### Frames and wakeups
- A later stage waits for its own wakeup, even if the one before it finishes early. Background work
  gets the gap.
- A running task is never stopped, however long it takes.
- A frame that finishes between a refresh's stamp and its report waits for the next refresh.
- A frame is aimed at one of the next 4 refreshes, or the 5th if rule 3 needs that. A chain that
  needs longer is late with every frame.
- A late frame's remaining stages keep their wakeups, so they run at once, unless it's planned
  again.
- Only a new rate or a statement has a frame planned again. It keeps its wakeups through a jump in
  phase, and when the rhythm merely falls into doubt or comes out of it.
- A frame that's planned again keeps its number. It gets the first refresh that its tasks yet to be
  woken have time for, so none is given up for a running task.
- If the display sleeps, the waiting frame is shown when it wakes, and its input delay includes the
  sleep. A refresh that's never reported makes its frame late in the same way.
- A display that's slower than the longest period still gets its frames, but the chain doesn't wait
  for it, and they count as late.

### Drawing on demand
- The chain can rest before the first refresh, though nothing starts until then.
- When a frame is withdrawn, the next one takes its number.
- The doubt from a long rest outlasts a further rest.
- The first refresh after a rest is idle if the frame was aimed over half a period past it. That
  goes by the frame's plan, and not by a later refresh that an overrun has moved it to. If that
  refresh brings a new rate, the shorter of the two periods is used.

### The rhythm
- Until 8 stamps agree, a stamp that's over a quarter of a period out, or that makes the period 3%
  longer than the first guess, sends the fit back to that guess. A stamp that's clearly late is
  passed over instead, if there was another stray among the last 8, the last stamp was on time, and
  the fit has 3 stamps and is within 0.8% of the guess.
- When 8 stamps agree, the guess's error is taken out of their mean error, if it's over three
  quarters of that.
- A change of period is within the stamps' noise, and so isn't a new rate, if it's no more than
  three times their mean error. That error may be left over from a wrong guess. So against a stated
  period, it only counts if 8 stamps agree and the last was off the fitted line, or the host states
  the guess again, to 0.2%.
- The rhythm is broken if 4 of the last 8 stamps were stray, or all 8 were stray or followed a gap.
  Stamps from either side of a rest count. Once a settled fit accepts a stamp that's a period after
  the last, to 0.2%, the count starts again.
- A rival is a fit to the stamps since the rhythm was first surprised. It replaces a broken rhythm
  at its 8th stamp, or its 16th if it's far noisier, since it may only be a burst of strays. With 16
  stamps and under half the old mean error, it needs only 2 strays among the last 8.
- Two more kinds of rhythm are taken up if the old one is broken, or if a stray comes before it has
  settled. Both wait for 8 stamps after the first, a statement or a new rate.
  - A streak is 8 stamps that are evenly spaced to 0.2%, apart from lone late or lost ones. Gaps
    without a stray don't get it taken up. It also replaces the fit that grew from a guess, if that
    has at most 16 stamps and over 8 times its mean error. If its period is the guess, to 0.2%, it's
    only a new rate if it's further from the old period than three times the old mean error.
  - Stamps count as rounded after 32 whose gaps have just two lengths, apart from lone late or lost
    ones. The odd gap is within half of the usual one, never comes twice in a row, and comes back
    after at most 24. So equal jumps in phase that come that often pass for rounding.

### The simulated machine
- It makes a request before anything else that happens at the same time. It makes one whose time has
  passed as soon as it runs.
- If it's given another scheduler or display, it goes on from the latest of their times, and runs
  the task that the scheduler is waiting for. It acts at once on a plan that changed between runs.
