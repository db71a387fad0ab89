# Notes

## Open questions about the spec
- **Is rule 3 meant of true refreshes, whatever the stamps?** The scheduler only sees stamps, and a
  run of strays can look just like a change of rate, so it can't always hold. README.md says how
  often it fails. Holding frames back until 8 stamps agree would make that rarer, but would freeze
  the screen at the start, so it isn't done.
- **Is rule 1 meant of true refreshes too?** A late stamp lets a frame that just missed its refresh
  count as shown at it, so the report is a little low. With 1% of runs spiking and 10% of stamps
  stray, that was 403 frames in a million, beside 7,452 misses. Judging by the earlier of the stamp
  and the prediction would stop most of it, but would hold back good frames when a display slows.
- **Should a chain that nearly fills the period try for a refresh that it seems just too slow for?**
  Today it passes over that one. So while the fit is slightly out, it can miss every other refresh,
  despite rule 8. That follows a change that's under 0.4%, or noisy, or has a stray in it, and
  README.md has the cost. Trying anyway would change the answers on a steady display, where a chain
  that really is just too slow would be late with every frame.
- **May a change of up to 0.6% pass for drift in a rate's first 16 refreshes?** It can today, since
  a young fit moves quickly. Stopping that would mean trusting its first few stamps more. The drawn
  test of changes still asks for the 8th refresh, so a long search fails it, as at seed 3615293810.
- **May a host report a refresh twice, if its stamp is in the future?** The first report counts as
  `now`, so the second looks like a new refresh, and a miss. Ignoring an equal stamp would mend
  that, but would freeze the screen for a host that always passes the same far-off stamp.
- **Is it a new rate when the fit corrects its own mistake?** Several strays close together can
  still leave the period out on a steady display. That can't be told from a change of rate, so the
  correction counts as one, and the frame in hand is planned again.

## Rules that must always hold
1. A frame is never shown before all its stages finish.
2. Frames never appear out of order.
3. Each task is woken at most once for a given refresh. Once a new rate is taken up, a time that a
   task was told under the old rate no longer stands for a refresh.
4. After a miss, the chain aims at a future refresh and builds no backlog.
5. A task is woken as late as its recent running times allow, and background work never keeps the
   processor once a task is due.
6. No missed refresh that the display reports is left out of the report.
7. Scheduling takes no more memory as time goes on, and no timestamp can crash it.
8. On a clean display that changes to any steady rate, a chain that fits the new period with its
   margin shows a new frame at every refresh after the one at which the new rate is taken up.
9. Across a change of rate, rules 1, 2 and 4 still hold, and each task is woken once for each frame.

## Other rules
The owner has settled the first three.
- A later stage waits for its own wakeup, even if the one before it finishes early. Background work
  gets the gap.
- A late frame isn't dropped. It's finished, and shown at the next refresh that it can make.
- There's one processor, so there's one frame in the chain at a time.
- The first refresh only starts the chain, and isn't counted. From then on the chain runs for every
  refresh, and it rests only when refreshes stop.
- A refresh happens at its stamp, or at `now` if the stamp is later than that. A frame that finishes
  between the stamp and the report waits for the next refresh.
- A refresh that's less than 50 us after the last one, or before it, is ignored and isn't counted.
- Every reported refresh without a new frame is a miss, even one that a slow chain planned to pass
  over. One that's never reported isn't counted, but makes its frame late.
- A frame that's ready early is held for the refresh that it's aimed at. If the display sleeps, the
  waiting frame is shown when it wakes, and its input delay includes the sleep.
- When a new rate is taken up, a finished frame is shown at that very refresh. Any other is planned
  again, for the first refresh that its tasks yet to be woken have time for. It keeps its number.
- A jump in phase isn't a new rate, and nor is a difference in period that's under 0.2%, or within
  three times the stamps' mean error. The frame in hand then keeps its plan.
- A frame is late only if it's shown after the refresh first planned for it. After a change of rate,
  that's the new refresh nearest to the time first planned.
- A late frame's remaining stages keep their wakeups, so they run at once, unless the rate changes.
- A running time starts when the task was due, so it includes the host's delay in preempting.
- A task starts at once until it has run 16 times. So does the whole chain, for a frame that's
  planned before 8 stamps agree, or when the last two were each stray or followed a gap. A frame
  that was planned before such stamps keeps its wakeups until a new rate is taken up.
- A frame's refresh is chosen by the shorter of each task's last two runs, and is one of the next 4.
  A chain that needs longer is late with every frame.
- A running task is never stopped, however long it takes.
- Periods run from 0.1 ms to 1.05 s, and times from 0 to 2^62 ns, to fit the fixed-point arithmetic.
  A slower display still gets its frames, but the chain doesn't wait for it, and they count as late.
- Until 8 stamps agree, a stamp that's over a quarter of a period out, or that makes the period 3%
  longer than the first guess, sends the fit back to that guess.
- A new rhythm whose stamps are far noisier than the old one's is taken up at its 16th stamp, and
  not its 8th, since it may only be a burst of strays.
- A new rhythm is only taken up if 4 of the last 8 stamps were stray, or all 8 were stray or
  followed a gap. 2 strays will do if it has fitted 16 stamps with under half the old mean error.
  Once the fit accepts a stamp that's a period after the last, to 0.2%, the count starts again.
- A simulated machine that's given another scheduler or display goes on from the latest of their
  times, and runs the task that the scheduler is waiting for.
