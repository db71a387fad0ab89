# Reviews

## 2027-01-07, of df25412
Two bugs, both against the README's "a change from one steady rate to another costs at most 8
refreshes". None of its three exceptions applies: each is one change of over 3%, on a clean
display that had been steady for over 16 refreshes.

In the inputs, a period is a second divided by the rate, rounded down to a nanosecond. Stamps are
exact and reported at once, and the host obeys at once. The margin is 0.2 ms, and the chain draws
continuously. Its three tasks take exactly 0.3 ms, the rest of the total given, and 0.8 ms.

### Bug 1: a wrong guess hides a later change of rate, well after it was corrected
- **Input:** The first guess is 60 Hz, and the chain takes 12 ms. The display gives 22 refreshes at
  75 Hz, and then goes to 72 Hz unannounced.
- **Right:** At most 8 are missed, and 72 Hz is taken up at its 8th refresh, since the chain fits
  the new period of 13.9 ms. With a first guess of 75 Hz that's what happens, and 2 are missed.
- **Seen:** 30 are missed: every other one from the 5th to the 63rd. After the 8th, `period()` is
  13,441,601, and not 13,888,888. An 11 ms chain (79% of the period) misses 13, and a 13 ms one 44.

A wrong statement does the same to a display that has long been steady. After 1,000 refreshes at
75 Hz, state 60 Hz, and go on with the input above: 30 are missed. The 4.1 ms chain is hit on fast
displays. With a guess of 165 Hz, 26 refreshes at 219 Hz and then 211 Hz, it misses 32. For it, the
change cost over 8 as late as 43 refreshes after the wrong guess.

### Bug 2: stating the right period spoils an unannounced change that comes soon after
- **Input:** The first guess is 90 Hz, and the chain takes 12 ms. After 100 refreshes at 90 Hz the
  host states 90 Hz. After 6 more, the display goes to 80 Hz unannounced.
- **Right:** At most 8 are missed, since the chain fits the new period of 12.5 ms, and the host may
  state the period whenever it likes. Without the statement, 1 is missed.
- **Seen:** 34 are missed: every other one from the 2nd to the 68th. An 11.5 ms chain misses 16.
  100 to 90 Hz and 80 to 72 Hz go the same way. Chains under about 90% of the period weren't hit.

### For the owner to decide
These are gaps that the documents name, or that a host could fairly have been warned of.
1. **A statement that comes too early can cost far more than none.** State 90 Hz, and let the
   display give 8 more refreshes at 50 Hz before it changes. A chain that takes 85% of the new
   period then misses 11, and one that takes 96% misses 43. The README says when to make the call,
   but also that a wrong statement is corrected like any wrong guess.
2. **A period out of range panics,** where other misuse is refused. Stating 2 s ends the program.
   The range is 0.1 ms to 1.05 s, so a host has to test what it reads from a display.
3. **Restating the period often gets tasks woken twice for a true refresh.** At 60 Hz with 1 ms of
   noise and 10% strays, that happened in 417 of 2,000 runs of 300 refreshes when the host restated
   before each one, 13 when it did every 10th, and none when it never did. Mean input delay was
   16.6, 15.2 and 7.0 ms. The README's table of repeated wakeups has no statements in it.
4. **Stating the period as the interrupt comes on doesn't save a drag's first miss.** At 100 Hz with
   the 4.1 ms chain, after a 5 s rest and at a random phase, 53% of drags miss one refresh, with or
   without it. With too long a period stated before every refresh, half of all are missed. See the
   first question in NOTES.md.
5. **A rightly stated change can cost two refreshes,** as the second question in NOTES.md says. The
   change needn't be small, since it's measured from the fitted period. With a guess of 10 Hz and a
   40 ms chain, 5 refreshes at 80 Hz and then a stated return to 10 Hz cost two, when the first new
   refresh came after 19 ms. That was 4 of 280,000 random histories.

Two gaps that the owner has settled are as described: a late stamp shows a frame that finished after
the true refresh, and a blinking cursor with the interrupt off makes a later request wait 88 ms.

### What else was tried, and held
This used callers outside the project, one with a host of its own.
- The README's three programs, the demo and the benchmark print what it says.
- 490,000 single changes on a settled fit, at any phase, near simple ratios and as small as drift,
  and every pair of 13 usual rates with chains of up to 96%: never over 8 missed.
- One wrong statement, from 5% to 300% of a steady display's period: never over 8 missed. Nor did a
  statement that came up to 70 refreshes late cost more.
- Stated changes after random histories of changes and statements, also with the period 0.1% out or
  the reports delayed: one miss at most, but for 5 above. From 60 to 120 Hz, it was at most 2 with
  0.2 ms of noise, and 5 with 1 ms.
- Stating the period, or reporting one more refresh, cures the blinking cursor.
- The longest period at the end of the clock, and chains of up to 100,000 tasks, in linear time.
