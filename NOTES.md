# Notes

## Open questions about the spec
None.

## Rules that must always hold
These hold across rests, switches of mode, statements and changes of rate.
1. A frame is never shown before all its stages finish, going by the refresh's stamp.
2. Frames never appear out of order.
3. Each task is woken once for each frame, and at most once for a given predicted refresh. Once a
   new rate is taken up, a time that a task was told under the old rate no longer stands for a
   refresh.
4. After a miss, the chain aims at a future refresh and builds no backlog.
5. A task is woken as late as its recent running times allow, and background work never keeps the
   processor once a task is due.
6. Each refresh that the host reports is counted exactly once, as shown, missed or idle, unless it's
   the very first or is ignored as a repeat.
7. Scheduling takes no more memory as time goes on, and no timestamp can crash it.
8. Take a clean display that changes to any steady rate, and a chain that draws continuously and
   fits the new period with its margin. Every refresh after the one at which the new rate is taken
   up shows a new frame. A change that's rightly stated, between the last old refresh and the first
   new one, costs at most one refresh, unless rule 3 needs more.
9. On demand, a frame begins only if a request is waiting, and the chain never rests while one is.
   So no request is lost.
10. For a host that only draws continuously, requests change no wakeup, and nothing about a frame
    but its response time.

## Other rules
The owner has settled these.
- A later stage waits for its own wakeup, even if the one before it finishes early. Background work
  gets the gap.
- A late frame isn't dropped. It's finished, and shown at the next refresh that it can make.
- There's one processor, so there's one frame in the chain at a time.
- Rule 3 is about predicted refreshes, so strays can get a task woken twice for a true one. Frames
  aren't held back until 8 stamps agree.
- Rule 1 is about stamps, so a late one lets a frame that just missed count as shown.
- A chain passes over a refresh that it seems too slow for, even while the fit is slightly out.
- A change of up to 0.6% may pass for drift in a rate's first 16 refreshes, and one of up to 0.67%
  if it has had only 8 or 9.
- A host reports each refresh once. A repeat whose stamp is in the future looks like a new one.
- When the fit corrects its own mistake, that's a new rate, and the frame in hand is planned again.
- Stamps from either side of a rest count toward a new rate. So with the interrupt off, 8 evenly
  spaced frames pass for a slow display, unless the host states the period.
- A stray stamp that ends a long silence doesn't put the rhythm in doubt, so a request just after it
  can miss one refresh.
- Stating the rate that's already in force doesn't lift rule 3. If it gets a frame shown before the
  refresh that its tasks were told, the next frame is aimed past that refresh, which can be a miss.
  Once the times that tasks were told are over 4 periods ahead, a finished frame waits.
- A stated change that's too small to be a new rate can cost two refreshes, if the chain was too
  slow for the old period and the first new refresh comes early.

These are for stating the period.
- The call only moves the clock, and is refused if `now` goes backward. It isn't a request, and ends
  no rest.
- The statement waits for the first refresh that's stamped later than the call and isn't ignored.
  That may be the very first refresh. A newer statement replaces a waiting one.
- At that refresh the rhythm starts afresh from the stamp, with the stated period as its first
  guess, even if that's the period in force. The refresh is counted like any other, and the
  histories, mode, requests and report are kept.
- A finished frame is shown at that very refresh, but for the limit of 4 periods above. Any other
  keeps its number and progress, and is planned again.
- The stated period is a new rate if it's further from the fitted one than 0.2%, and than three
  times the stamps' mean error. That error may be left over from a wrong guess, so it only counts if
  8 stamps agree and the last was off the fitted line, or the host states the guess again, to 0.2%.
- If it isn't a new rate, no frame is aimed at or before a refresh that an earlier frame's task was
  told.

These are for drawing on demand.
- A request waits until the first task is next woken, and that frame serves all that are waiting.
  Its response time runs from the earliest of them to the refresh that shows it.
- The chain rests when it's on demand, with no frame in hand and no request waiting. That can be
  before the first refresh too, though nothing starts until then.
- A request at rest, or going to continuous, plans a frame there and then. It's never aimed at the
  refresh last reported, or at the one that the last frame was aimed at.
- If the last stamp is then over 8 fitted periods old, the rhythm is in doubt until a stamp falls on
  a predicted refresh or a new rhythm is taken up. The doubt outlasts a further rest, and a frame
  that was planned in doubt keeps its wakeups when the doubt ends.
- Going to on demand withdraws a frame that hasn't begun, unless a request is waiting. The next
  frame takes its number.
- Switching to the mode in force only moves the clock, and is refused if `now` goes backward.
- A refresh without a new frame is idle if it's reported at rest, or stamped no later than the end
  of the rest. So is the first one after that, if the frame was aimed over half a period past it.
  That goes by the frame's plan, and not by a later refresh that an overrun has moved it to. If that
  refresh brings a new rate, the shorter of the two periods is used.
- A simulated machine makes a request before anything else that happens at the same time. It makes
  one whose time has passed as soon as it runs.

These are the rest.
- The first refresh only starts the chain, and isn't counted. From then on a chain that draws
  continuously runs for every refresh.
- A refresh happens at its stamp, or at `now` if the stamp is later than that. A frame that finishes
  between the stamp and the report waits for the next refresh.
- A refresh that's less than 50 us after the last one, or before it, is ignored and isn't counted.
- Every reported refresh without a new frame is a miss unless it's idle, even one that a slow chain
  planned to pass over. One that's never reported isn't counted, but makes its frame late.
- A frame that's ready early is held for the refresh that it's aimed at. If the display sleeps, the
  waiting frame is shown when it wakes, and its input delay includes the sleep.
- When a new rate is taken up, a finished frame is shown at that very refresh. Any other is planned
  again, for the first refresh that its tasks yet to be woken have time for. It keeps its number.
- A jump in phase isn't a new rate, and nor is a difference in period that's under 0.2%, or within
  three times the stamps' mean error. The frame in hand then keeps its plan, short of a statement.
- A frame is late only if it's shown after the refresh first planned for it. After a change of rate,
  that's the new refresh nearest to the time first planned.
- A late frame's remaining stages keep their wakeups, so they run at once, unless it's planned
  again.
- A running time starts when the task was due, so it includes the host's delay in preempting.
- A task starts at once until it has run 16 times. So does the whole chain, for a frame that's
  planned before 8 stamps agree, or when the last two were each stray or followed a gap. A frame
  that was planned before such stamps keeps its wakeups until a new rate or a statement is taken up.
- A frame's refresh is chosen by the shorter of each task's last two runs, and is one of the next 4,
  or the 5th if rule 3 needs that. A chain that needs longer is late with every frame.
- A running task is never stopped, however long it takes.
- Periods run from 0.1 ms to 1.05 s, and times from 0 to 2^62 ns, to fit the fixed-point arithmetic.
  A slower display still gets its frames, but the chain doesn't wait for it, and they count as late.
- Until 8 stamps agree, a stamp that's over a quarter of a period out, or that makes the period 3%
  longer than the first guess, sends the fit back to that guess. A stamp that's clearly late is
  passed over instead, if there was another stray among the last 8, the last stamp was on time, and
  the fit has 3 stamps and is within 0.8% of the guess.
- When 8 stamps agree, the guess's error is taken out of their mean error, if it's over three
  quarters of that.
- A new rhythm whose stamps are far noisier than the old one's is taken up at its 16th stamp, and
  not its 8th, since it may only be a burst of strays.
- The rhythm is lost if 4 of the last 8 stamps were stray, or all 8 were stray or followed a gap. A
  new one may then be taken up. 2 strays will do if it has fitted 16 stamps with under half the old
  mean error. Once the fit accepts a stamp that's a period after the last, to 0.2%, the count starts
  again.
- Two more kinds of rhythm are taken up if the old one is lost, or if a stray comes before it has
  settled. Both wait for 8 stamps after the first, a statement or a new rate.
  - A streak is 8 stamps that are evenly spaced to 0.2%, apart from lone late or lost ones. Gaps
    without a stray don't get it taken up. It also replaces the fit that grew from a guess, if that
    has at most 16 stamps and over 8 times its mean error. If its period is the guess, to 0.2%, it's
    only a new rate if it's further from the old period than three times the old mean error.
  - Stamps count as rounded after 32 whose gaps have just two lengths, apart from lone late or lost
    ones. The odd gap is within half of the usual one, never comes twice in a row, and comes back
    after at most 24. So equal jumps in phase that come that often pass for rounding.
- A simulated machine that's given another scheduler or display goes on from the latest of their
  times, and runs the task that the scheduler is waiting for. It acts at once on a plan that changed
  between runs.
