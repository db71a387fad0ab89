# framesched

A scheduling class that keeps a dragged object close to the finger. It predicts each screen refresh
from noisy timestamps, and wakes a chain of tasks (say input, drawing and composing) as late as it
safely can, preempting background work. With about 4 ms of work at 60 Hz, input is 5.8 ms old when
it reaches the screen, where starting at the previous refresh makes it 16.7 ms.

It reads no clock and starts no task. The host passes in the time, in nanoseconds, and does what it
says. It uses only integers, and keeps 16 running times for each task.

## Use it
Add the package with `stet add DIR local/framesched`, where DIR is this folder.

```stet
import local/framesched { Scheduler }

fn main() {
  var scheduler = Scheduler(stages: 3, period: 16_666_667), now = 0
  for n in 1..=60 {
    // The display's interrupt: the time now, and the display's stamp.
    now = max(now, n * 16_666_667)
    if scheduler.refresh(now, now) is some(frame) {
      Console.print("frame {frame.number} has input from {frame.shown_at - frame.input_at} ns ago")
    }

    loop {
      match scheduler.pick(now) {
        :wake(wakeup) => {
          now += 1_000_000  // The task runs, for 1 ms.
          scheduler.finish(now, wakeup.stage)
        }
        :background_until(due) => now = due  // Other work runs until the timer fires.
        :keep_running(_) | :background => break
      }
    }
  }

  Console.print("{scheduler.report.missed} refreshes were missed")
}
```

The delay falls from 16.7 ms to 3.2 ms once each task has run 16 times.

| Call | When to make it |
|-|-|
| `Scheduler(stages, period, margin)` | Once. `period` is a first guess. `margin` is extra slack, 0.2 ms by default. |
| `refresh(now, stamp)` | Once at each refresh. It returns the frame to show, if there is one. |
| `finish(now, stage)` | When the task that was woken has done its part. |
| `request(now)` | When there's something new to show. |
| `set_mode(now, mode)` | To draw `:on_demand`, or go back to `:continuous`, which is the default. |
| `state_period(now, period)` | When you know the display's period. If it's changing, after the old rate's last refresh. |
| `pick(now)` | After any of those, and when the timer fires. It says what should run. |
| `report`, `take_report()` | For `shown`, `missed`, `idle`, `late`, `worst_delay`, `mean_delay()`, `worst_response` and `mean_response()`. Taking it starts a new one. |
| `period()` | For the fitted period. |
| `is_resting()` | To learn whether the display's interrupt may be turned off. |

A call fails, and changes nothing, if `now` goes backward or the task that finishes isn't running.

Report each refresh only once. A stamp in the future is taken as `now`, so a repeat of it looks like
a new refresh, and can count as a miss.

To try a workload without hardware, `local/framesched/display` is a display with noisy, stray and
lost stamps, and `local/framesched/machine` is a processor that drives a scheduler from it. The demo
uses both. Build it with `stet build demo/main.stet -o tmp/demo`, and run `tmp/demo`:

```text
One row for each refresh: . background, i input, D drawing, c composing

|.........................................iiDDDDDDDDDDDDD.ccccc..| frame 101, 5.6 ms
|..........................................iiDDDDDDDDDDDDDDDDDDDD| missed
|DDDDDDDDDDccccc.................................................| frame 102, 22.6 ms
|..................iiDDDDDDDDDDD..........................ccccc..| frame 103, 11.9 ms
```

That miss is the price of waking late: no history foretells a lone spike. A larger margin trades
delay for fewer of them. bench/main.stet runs a day at 240 Hz in about 2 s, or 100 ns a frame.

## Drawing on demand
Under a still screen, the chain can rest until a frame is requested. Here the simulated machine
makes the requests. A real host calls `request(now)`, and then `pick(now)`.

```stet
import local/framesched { Scheduler }
import local/framesched/display { Panel }
import local/framesched/machine { Machine, Workload }

const ms = 1_000_000

fn main() {
  var machine =
    Machine(Scheduler(1, 10 * ms), Panel { period: 10 * ms }, [Workload { least: 4 * ms }])
  machine.run(100, _ => {})  // It draws continuously for a second.
  _ = machine.scheduler.take_report()

  machine.scheduler.set_mode(machine.now, :on_demand)
  for time in [1052, 1053, 1057] { machine.request_at(time * ms) }
  machine.run(10, event => if event is :refreshed(_, some(frame)) {
    if frame.response_time is some(time) {
      Console.print("frame {frame.number} answered in {time / ms} ms")
    }
  })

  report = machine.scheduler.report
  Console.print("{report.shown} shown, {report.missed} missed and {report.idle} idle")
}
```

```text
frame 99 answered in 8 ms
frame 100 answered in 13 ms
2 shown, 0 missed and 8 idle
```

- **A request** waits until the first task is next woken, and that frame serves all that are
  waiting. So any number that come after a frame has begun get one more. A frame's `response_time`
  runs from the earliest that it served to its refresh. That's so in either mode.
- **At rest** no task is woken and no timer is asked for. The rhythm is still followed, and tasks
  keep their histories, so the next frame is just in time too. A request that leaves barely enough
  time for a refresh tries for it at once, with no margin, and may miss it.
- **Going to on demand** finishes a frame that has begun, and withdraws one that hasn't, unless a
  request is waiting. Going to continuous ends a rest, but isn't a request.
- **An idle refresh** isn't a miss. It's one that's reported at rest, or stamped no later than the
  end of the rest, or the first after that if the frame was aimed past it.

A resting host may turn the display's interrupt off, and must turn it on again when the rest ends.
If the last stamp is then over 8 periods old, tasks start at once, until a stamp falls on a
predicted refresh or a new rhythm is taken up. That has two limits:
- With the interrupt off between them, 8 evenly spaced frames look like a slow display, and that
  rate is taken up. The next request out of step waits about 9 refreshes. So for a blinking cursor,
  [state the period](#stating-the-period) each time you turn the interrupt on. Or leave it on, or
  report one more refresh after each frame. **Stating it at each end of a rest slows a drag,** since
  the chain may rest between any two frames, and tasks start at once after each statement. With a
  125 Hz mouse at 60 Hz, input delay went from 5.5 to 12.8 ms.
- A single stamp just before the rest ends counts as recent, even if the phase has moved. The frame
  can then miss one refresh.

## Stating the period
A host that changes the display's rate can say so. **The change then costs at most one refresh,** if
the stamps are clean and the chain draws continuously and fits the new period with its margin. Make
the call after the old rate's last refresh, and before the new rate's first. A statement that's made
too early is a wrong one, since an old refresh takes it up.

```stet
import local/framesched { Scheduler }
import local/framesched/display { Panel }
import local/framesched/machine { Machine, Workload }

const ms = 1_000_000

fn main() {
  var machine =
    Machine(Scheduler(1, 100 * ms), Panel { period: 100 * ms }, [Workload { least: 4 * ms }])
  machine.run(100, _ => {})
  _ = machine.scheduler.take_report()

  // A touch takes the display from 10 Hz to 100 Hz.
  machine.display.panel.period = 10 * ms
  machine.scheduler.state_period(machine.now, 10 * ms)
  machine.run(10, _ => {})

  report = machine.scheduler.report
  Console.print("{report.shown} shown and {report.missed} missed")
}
```

That prints `9 shown and 1 missed`. Without the call, 8 are missed.

- **The call only moves the clock.** It isn't a request, and ends no rest. The statement waits for
  the first refresh that's stamped later and isn't ignored, and a newer one replaces it.
- **At that refresh the rhythm starts afresh,** with the stated period as its first guess. So tasks
  start at once until 8 stamps agree, and a wrong statement is corrected like any wrong guess. A
  finished frame is shown at that refresh, and any other is planned again. The refresh is counted as
  usual, and the histories, mode, requests and report are kept.
- **You needn't remember what you last said.** Stating the period in force starts the rhythm afresh
  too, so a host that does it every few refreshes never has its tasks woken just in time.

A period that's within 0.2% of the fitted one, or within the stamps' noise, isn't a new rate, so a
task still isn't woken twice for a refresh. If the statement gets a frame shown before the refresh
that its tasks were told, the next frame is aimed past that one, which can be a miss. So:
- A change that small can cost two refreshes, if the chain was too slow for the old period. For such
  a chain, so can a change to the first guess's period within the display's first 4 refreshes.
- A finished frame isn't shown early if its tasks were told a time over 4 periods ahead. Stating too
  long a period before every refresh can bring that about.

## When the display changes its rate unannounced
**A change from one steady rate to another costs at most 8 refreshes,** if the stamps are clean and
the chain fits the new period with its margin. The same goes for a wrong first guess. A few odd
stamps can't be told from noise, so the new rate is taken up by its 8th refresh. If the chain draws
continuously, each one after that shows a new frame. The frame in hand is shown by the first refresh
that its remaining work allows, which may be long before the `refresh_at` that its tasks were told.

That holds however soon the change follows a right first guess or statement. After a wrong one, it
holds once the old rate has had 16 refreshes. A statement that's made too early is a wrong one.

It can cost more in three cases:
- A stray or lost stamp can start the count again, if it comes during the change or among the last
  two stamps before it. One such stamp makes it up to 15. A second change can start it again too,
  and one that comes under 16 refreshes after a wrong guess or statement may count as a second.
- Noise can hide the change for a while. With 1 ms of it, a 4 ms chain has lost up to 16.
- A change of under 0.4% may be followed gradually, as drift. One of up to 0.6% may be too, in the
  old rate's first 16 refreshes, or up to 0.67% if it has had only 8 or 9. With the default margin,
  a 4 ms chain still loses no more than 8. Drift can leave the predictions 1 ns late for good, so a
  margin of 0 only suits a display that doesn't drift.

In all three, the fit can be slightly out for a while, and a chain passes over a refresh that it
seems too slow for. One that takes over about 90% of the period can then miss every other refresh,
and has lost up to 70.

Several strays close together can leave the period out on a steady display. The fit's correction
can't be told from a change of rate, so it counts as one, and the frame in hand is planned again.

## Rounded stamps and regular strays
**Stamps that are rounded to 1 or 0.1 ms do as well as random noise of that size,** by the 1,000th
refresh at a rate, and usually far sooner. At 144 Hz in whole milliseconds, a 4.1 ms chain then
misses nothing, and its input delay is about 5.1 ms. The limits are:
- **Where more than 24 gaps in a row between stamps come out equal, the next may still pass for a
  jump in phase,** and cost a refresh. That happens if the period is under a 25th of a tick from a
  whole number of ticks, as at 143 Hz in whole milliseconds.
- A stamp that's rounded up past `now` is cut back to it. If the period is very near a half or a
  third of a tick over a whole number, that can still cost a few refreshes in 100. So round down.
- A tick that's over a quarter of the period can, rarely, leave the period wrong.

**A late stamp that comes regularly,** as often as every 4th, costs no more for being there from the
start. Within 100 refreshes of a right first guess or statement, the delay is what it is when clean
stamps came first. If the other stamps are noisy, a small stray may be allowed for as noise instead.
Strays that leave no 8 good stamps in a row can hide a change of rate or phase until you state the
period, if the other stamps are noisy, or if the gap beside each stray passes for the old period.

## How it works
- **The rhythm** (core/fit.stet, core/rhythm.stet) is a least-squares line in fixed point that
  ignores stray stamps. It starts again if one of its first 8 misleads it. A second fit takes over
  when the display changes its rate or phase. So can a streak of evenly spaced stamps
  (core/streak.stet), or a fit to stamps that show the pattern of rounding (core/rounding.stet).
- **A task's budget** (core/history.stet) is the longest of its last 16 runs, plus a quarter of
  their spread.
- **The plan** (core/plan.stet) starts at the predicted refresh, and takes off the margin, three
  times the stamps' mean error, and then each budget, last task first.

## What's proved
These rules go by the scheduler's own fit of the display: its period, its predicted refreshes and
the stamps' mean error. That the fit is near the truth is only tested, except on the steady display
below. A *new rate* is a change of period that the scheduler takes up at one refresh. The fitted
period can also move without one, as it does with drift, and no limit on that is proved.

For any number of stages, and any calls at any times, requests, switches and statements among them
(proved.stet):
- A frame is never shown before all its stages finish, going by the refresh's stamp. If a stamp is
  late, a frame that finished between the true refresh and the stamp counts as in time. With 1% of
  runs spiking and 10% of stamps stray, that was 403 frames in a million, beside 7,452 misses.
- Frames appear in order, and none is left out.
- Each task is woken once for each frame. The predicted refreshes that it's woken for are over half
  a period apart, unless a new rate was taken up between them.
- A new rate differs from the old by over 0.2%. Unless the host stated it, it comes at least 8
  stamps after the last new rate, and at least 4 of the last 8 stamps were unexpected. 2 will do
  after 16 stamps, if the new rate halves the mean error.
  - None need be unexpected if it's the first new rate found since the first guess or the last
    statement, the old fit has at most 16 stamps, and the mean error falls to under an eighth.
  - A stamp is unexpected if it misses the next predicted refresh by over six times the mean error
    plus 0.4% of the period, or by over a quarter of the period.
  - Until 8 stamps agree, at the start or after a statement, every stamp counts as unexpected.
- Every wakeup is for a predicted refresh in the future, and no frame starts until the one before
  it is shown, so there's no backlog.
- Background work isn't picked while a task is running.
- A frame's input time is when its first task was woken. It's late exactly when it's shown over half
  a fitted period after the refresh first planned for it.
- The report has exactly the frames, the late frames and the refreshes without a frame since it was
  last taken, and the frames' worst and mean input delay. It leaves out the very first refresh, any
  that the host doesn't report, and any that's ignored for being stamped under 50 us after the last.

For the same calls (proofs/on_demand.stet):
- On demand, a frame begins only if a request is waiting. The chain rests exactly when it's on
  demand, with no frame begun and no request waiting, and then `pick` wakes nothing and sets no
  timer.
- No request is lost. Once the first refresh has come, and any frame that has begun is shown, `pick`
  answers a waiting request by waking the first task or by setting a timer.
- A frame's response time runs from the earliest request that it served, and is none if it served
  none. The report has exactly the worst and the mean of those.
- Each refresh that counts and has no new frame is either [idle](#drawing-on-demand) or missed.

For the same calls (proofs/stated.stet):
- The latest statement is taken up at the first refresh that's stamped later and isn't ignored, and
  at no other. The fit then starts afresh, as a new scheduler's would with that period.
- A finished frame is shown at that refresh. It may wait only if the statement is no new rate, and a
  task has been told a time over 4 periods later.
- For a host that never states a period, no frame is aimed before a refresh that a task was told at
  the same rate.

On a steady display whose stamps are exact, and whose period is the first guess to the nanosecond
(proofs/steady.stet):
- Each wakeup names a true refresh, later than that task's last, and no new rate is ever taken up.
- That still holds with some stray stamps: up to 3 in any 8, if they come after 8 exact ones and are
  over 0.4% of a period out.
- It holds with lost stamps, if one stamp in any 8 comes exactly a period after the last exact one.
- It holds if the host states that same period, and the stamp that takes it up is exact. Strays must
  then wait for 8 exact stamps again.

For each call (framesched.stet and core/):
- A task's history is its last 16 runs, each timed from when it was due and capped at 4.3 s. Once
  there are 16, its budget is exactly the longest plus a quarter of their spread. So it covers each
  of them, and is never more than a quarter over the longest.
- A frame is aimed at the first predicted refresh that its remaining tasks allow, going by the
  shorter of each one's last two runs, and counting at most 3 periods of work. A frame that misses
  is aimed at the next one.
- That aim is over half a period after the refresh just reported. Unless there's a new rate, it's
  also that far past the previous frame's refresh, and any that earlier frames' tasks were told.
- Each wakeup is planned for the last moment that leaves the budgets, the margin and three times the
  mean error, or at once if that has passed or the rhythm is in doubt. It's always before the
  frame's refresh, so it's 1 ns sooner if the last task's budget, the margin and the error are all
  0.
- `pick` wakes the next task as soon as that moment has come, and until then asks for a timer for it.
- The end of a rest plans a frame in just that way, and puts the rhythm in doubt if the last stamp
  is over 8 periods old. Any other request or switch leaves the plan as it was, but for withdrawing
  a frame that hasn't begun and is no longer wanted.
- A frame that finishes in time is shown at the refresh that it's aimed at, and no sooner, unless a
  new rate or a statement is taken up first. Then a finished frame is shown at once, but for the
  limit of 4 periods above. An unfinished one keeps its progress, and is planned again.
- `state_period` changes nothing but the clock and the waiting statement.
- A call is refused only if `now` goes backward, or the task that finishes isn't running.
- `pick`, `finish`, `refresh`, `request`, `set_mode` and `state_period` end, and never allocate. No
  arithmetic or index in the scheduler can fail, short of a counter overflowing.

Those rules are for arguments in range: periods from 0.1 ms to 1.05 s, times and margins from 0 to
2^62 ns, and at least one stage. Any other argument isn't refused, but panics.

## What's only tested
- That the fit is near the truth, and so that noise isn't taken for a new rate. It's compared with
  least squares in floats, and tried on noise, bursts of strays, and changes of rate and phase.
- That a noisy display's rhythm comes out of doubt and stays out, so that tasks are woken just in
  time and not at once. It's proved that the doubt from a long rest ends at an expected stamp or a
  new rate.
- That a real change of rate is ever taken up, and how many refreshes it costs. These are tried on
  random rates, phases, chains and noise, after stray and lost stamps, and soon after a guess.
- That rounded stamps are recognized, and that regular strays don't keep the rhythm from settling.
  These are tried on random rates, phases, ticks and strays.
- That a stated change costs at most one refresh, and that a noisy display's own period, when it's
  stated, isn't taken for a new rate.
- That no task is woken twice for a true refresh of a noisy display. See below.
- How few refreshes are missed, and how short the input delay is.
- The simulated display and machine.

### Where a task can still be woken twice for a true refresh
If predictions slip by half a period, a task can be told two times that are nearest the same true
refresh. Those are for different frames, which are still shown finished and in order. This counts
the runs in which that happened, out of 200,000 runs of 60 refreshes from the very first stamp. The
first guess was 60 Hz, and strays were up to half a period late.

| Display | Noise | Strays | Runs |
|-|-|-|-:|
| 60 Hz | 0.2 or 1 ms | none | 0 |
| 60 Hz | 0.2 ms | 2% | 0 |
| 60 Hz | 0.2 ms | 10% | 10 |
| 60 Hz | 0.2 ms | 20% | 69 |
| 60 Hz | 1 ms | 10% | 50 |
| 60 Hz | 3.3 ms | none | 1,153 |
| 50 Hz | 0.2 ms | 10% | 1,058 |
| 71 Hz | 0.2 ms | 10% | 5,878 |
| 30 or 120 Hz | 0.2 ms | 10% | most |

With a wrong guess it nearly always happens in the first few refreshes, while the times still come
from the guess. So pass the display mode's real period.
