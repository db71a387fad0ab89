# Reviews

## 2027-01-07, of df25412
Two bugs, both against the README's "a change from one steady rate to another costs at most 8
refreshes". None of its three exceptions applies: each is one change of over 3%, on a clean
display that had been steady for over 16 refreshes.

In the inputs, a period is a second divided by the rate, rounded down to a nanosecond. Stamps are
exact and reported at once, and the host obeys at once. The margin is 0.2 ms, and the chain draws
continuously. Its three tasks take exactly 0.3 ms, the rest of the total given, and 0.8 ms.

### Bug 1: a wrong guess hides a later change of rate, well after it was corrected
- **Input:** The first guess is 60 Hz, and the chain takes 12 ms. The display gives 22 refreshes at
  75 Hz, and then goes to 72 Hz unannounced.
- **Right:** At most 8 are missed, and 72 Hz is taken up at its 8th refresh, since the chain fits
  the new period of 13.9 ms. With a first guess of 75 Hz that's what happens, and 2 are missed.
- **Seen:** 30 are missed: every other one from the 5th to the 63rd. After the 8th, `period()` is
  13,441,601, and not 13,888,888. An 11 ms chain (79% of the period) misses 13, and a 13 ms one 44.

A wrong statement does the same to a display that has long been steady. After 1,000 refreshes at
75 Hz, state 60 Hz, and go on with the input above: 30 are missed. The 4.1 ms chain is hit on fast
displays. With a guess of 165 Hz, 26 refreshes at 219 Hz and then 211 Hz, it misses 32. For it, the
change cost over 8 as late as 43 refreshes after the wrong guess.

### Bug 2: stating the right period spoils an unannounced change that comes soon after
- **Input:** The first guess is 90 Hz, and the chain takes 12 ms. After 100 refreshes at 90 Hz the
  host states 90 Hz. After 6 more, the display goes to 80 Hz unannounced.
- **Right:** At most 8 are missed, since the chain fits the new period of 12.5 ms, and the host may
  state the period whenever it likes. Without the statement, 1 is missed.
- **Seen:** 34 are missed: every other one from the 2nd to the 68th. An 11.5 ms chain misses 16.
  100 to 90 Hz and 80 to 72 Hz go the same way. Chains under about 90% of the period weren't hit.

### For the owner to decide
These are gaps that the documents name, or that a host could fairly have been warned of.
1. **A statement that comes too early can cost far more than none.** State 90 Hz, and let the
   display give 8 more refreshes at 50 Hz before it changes. A chain that takes 85% of the new
   period then misses 11, and one that takes 96% misses 43. The README says when to make the call,
   but also that a wrong statement is corrected like any wrong guess.
2. **A period out of range panics,** where other misuse is refused. Stating 2 s ends the program.
   The range is 0.1 ms to 1.05 s, so a host has to test what it reads from a display.
3. **Restating the period often gets tasks woken twice for a true refresh.** At 60 Hz with 1 ms of
   noise and 10% strays, that happened in 417 of 2,000 runs of 300 refreshes when the host restated
   before each one, 13 when it did every 10th, and none when it never did. Mean input delay was
   16.6, 15.2 and 7.0 ms. The README's table of repeated wakeups has no statements in it.
4. **Stating the period as the interrupt comes on doesn't save a drag's first miss.** At 100 Hz with
   the 4.1 ms chain, after a 5 s rest and at a random phase, 53% of drags miss one refresh, with or
   without it. With too long a period stated before every refresh, half of all are missed. See the
   first question in NOTES.md.
5. **A rightly stated change can cost two refreshes,** as the second question in NOTES.md says. The
   change needn't be small, since it's measured from the fitted period. With a guess of 10 Hz and a
   40 ms chain, 5 refreshes at 80 Hz and then a stated return to 10 Hz cost two, when the first new
   refresh came after 19 ms. That was 4 of 280,000 random histories.

Two gaps that the owner has settled are as described: a late stamp shows a frame that finished after
the true refresh, and a blinking cursor with the interrupt off makes a later request wait 88 ms.

### What else was tried, and held
This used callers outside the project, one with a host of its own.
- The README's three programs, the demo and the benchmark print what it says.
- 490,000 single changes on a settled fit, at any phase, near simple ratios and as small as drift,
  and every pair of 13 usual rates with chains of up to 96%: never over 8 missed.
- One wrong statement, from 5% to 300% of a steady display's period: never over 8 missed. Nor did a
  statement that came up to 70 refreshes late cost more.
- Stated changes after random histories of changes and statements, also with the period 0.1% out or
  the reports delayed: one miss at most, but for 5 above. From 60 to 120 Hz, it was at most 2 with
  0.2 ms of noise, and 5 with 1 ms.
- Stating the period, or reporting one more refresh, cures the blinking cursor.
- The longest period at the end of the clock, and chains of up to 100,000 tasks, in linear time.

## 2027-01-07, of 2b106d5
Three more bugs, of which the first matters most. This review looked at errors that come in a
pattern, coarse timers, long use on demand and the simulated machine. The inputs are as in the review
above, with the 4.1 ms chain and the right first guess, unless they say otherwise.

### Bug 3: rounded stamps leave a steady display with the wrong period for good
- **Input:** A steady 144 Hz display. Refresh n, from 1, happens and is reported at n × 6,944,444 ns.
  Its stamp is that time rounded down to a whole millisecond. The host is the README's first loop.
- **Right:** `period()` is near 6,944,444, and hardly anything is missed, since the spec is about
  noisy stamps. With stamps that are early by a random 0 to 1 ms, none of 10,000 is missed, and the
  mean input delay is 5.1 ms. With a random 0 to 0.1 ms, it's 4.4 ms. That's so at each rate below.
- **Seen:** `period()` is 7,000,000, and 8 refreshes are missed every second. After an hour:

| Display | Stamps rounded to | `period()` | Missed | Mean input delay |
|-|-|-:|-:|-:|
| 144 Hz | 1 ms | 7,000,000 | 28,800 of 518,400 | 5.3 ms |
| 72 Hz | 1 ms | 14,000,000 | 28,799 of 259,200 | 12.8 ms |
| 72 Hz | 0.1 ms | 13,900,000 | 0 | 10.6 ms |
| 90 Hz | 1 ms | 11,000,000 | 0 | 8.7 ms |

It depends on the starting phase. At 144 Hz, 128 of 200 random starts were still stuck after 10,000
refreshes. With noise before the rounding, that was 124 for 20 us, 16 for 50 us and none for 0.2 ms.
60, 75 and 120 Hz weren't hit by either rounding, and no rate tried was hit by whole microseconds.

### Bug 4: one stray stamp makes a change of rate cost 16
- **Input:** After 100 refreshes at 10 Hz, the display goes to 120 Hz unannounced. The second new
  refresh is stamped and reported 1.25 ms late.
- **Right:** At most 15 are missed. The README says "One such stamp makes it up to 15."
- **Seen:** The first 16 are all missed. Of 370,000 random changes with one stray, 1,513 cost 16, and
  none cost more.

### Bug 5: with no margin, a last task that takes no time halves the frame rate
- **Input:** A `Machine` has `Scheduler(2, 10 * ms, 0)`, a perfect 100 Hz panel, and workloads of 3 ms
  and 0. It runs for 1,000 refreshes.
- **Right:** None is missed, since the chain fits and never varies. That's what happens if the last
  task is slower, at 1 ns, or the margin is 1 ns.
- **Seen:** 492 are missed, and 491 frames are late.

### For the owner to decide
6. **A quick animation with the interrupt off slows later requests for good,** where the README warns
   only of "the next request out of step". At 60 Hz on demand, request 10 frames 100 ms apart, and
   then 1,000 that are 1,010 ms apart. `period()` is still 100 ms at the end. Those 1,000 miss 700
   refreshes, with a mean response of 25 ms and a worst of 85. With any of the README's three
   remedies, that's none, 11 and 18. Drawing continuously mends it. The frames needn't be evenly
   spaced to bring on a slow rate: random gaps of 150 to 250 ms, as in typing, gave a 163 ms response.
7. **A timer that fires only on a tick can cost misses for good,** with tasks that never vary. Of
   10,000 refreshes, 824 were missed at 100 Hz with a 1 ms tick, and 1,705 at 120 Hz with a 4 ms
   tick. None was at 60 Hz, or with a 0.1 ms tick. The README doesn't ask for a fine timer.
8. **A regular stray can keep the rhythm from ever settling.** At 60 Hz, with every 7th stamp 5 ms
   late from the start, the mean input delay over 10,000 refreshes is 16.7 ms. If 100 clean stamps
   come first, it's 6.8 ms. Nothing is missed either way.
9. **A call that's dated ahead of a machine moves its display.** At 100 Hz, with `machine.now` at
   1,000 ms, `machine.scheduler.request(1002 * ms)` puts the refreshes at 1,012, 1,022 and so on. A
   9 ms task then misses 4, and none with `request_at`. `state_period` moves them too, and has no
   such alternative. NOTES.md names this only for a machine that's given another scheduler or display.
10. **Noise can cost more than the README's "has lost up to 16".** A `Machine` with one 4 ms task, 1 ms
    of noise and seed 469 misses 26 on going from 10 to 144 Hz after 100 refreshes. 24 of 1,000
    seeds cost over 16.

### What else was tried, and held
This used callers outside the project, which aren't committed.
- Eight changes of rate, each with 1,000 seeds and noise of up to 0.2 ms: never over 8 missed.
- A rate that slides over 10 to 10,000 refreshes, as from 60 to 120 Hz: at most 12 missed.
- A new phase after a rest of 3 or 300 periods at 60 Hz, on a young or a settled fit: at most 2
  missed, or 4 for chains of up to 14 ms. A 16 ms chain missed up to 18.
- The three remedies for the blinking cursor, with noisy stamps and with irregular requests.
- Displays that are slower than the limit, up to 10 s: none missed.
