# framesched

This package keeps a dragged object close to the finger. It predicts each screen refresh from the
display's noisy timestamps, and wakes a chain of tasks (say input, drawing and composing) as late as
it safely can, preempting background work. With about 4 ms of work at 60 Hz, input is 5.8 ms old
when it reaches the screen. Starting at the previous refresh would make it 16.7 ms.

It's a scheduling class for a kernel or another program to import. That program is the *host*. The
package reads no clock and starts no task: the host passes in the time, in nanoseconds, and does
what the scheduler says. It uses only integers, and keeps 16 running times for each task.

Read its [limits](#limits), [what's proved](#whats-proved) and
[what's only tested](#whats-only-tested) before you rely on it.

## Using it
In your own project, run `stet add DIR local/framesched`, where DIR is this folder. Save this
program as example.stet, and run `stet run example.stet`. It plays a host for one second at 60 Hz,
and prints every 20th frame.

```stet
import local/framesched { Scheduler }

fn main() {
  var scheduler = Scheduler(stages: 3, period: 16_666_667), now = 0
  for n in 1..=60 {
    // The display's interrupt: the time now, and the display's stamp.
    now = max(now, n * 16_666_667)
    if scheduler.refresh(now, now) is some(frame) and frame.number % 20 == 0 {
      Console.print("frame {frame.number} has input from {frame.shown_at - frame.input_at} ns ago")
    }

    loop {
      match scheduler.pick(now) {
        :wake(wakeup) => {
          now += 1_000_000  // The task runs, for 1 ms.
          scheduler.finish(now, wakeup.stage)
        }
        :background_until(due) => now = due  // Other work runs until the timer fires.
        :keep_running(_) | :background => break
      }
    }
  }

  Console.print("{scheduler.report.missed} refreshes were missed")
}
```

```text
frame 0 has input from 16666667 ns ago
frame 20 has input from 3200000 ns ago
frame 40 has input from 3200000 ns ago
0 refreshes were missed
```

Tasks start at once until each has run 16 times. The delay then falls to 3.2 ms, which is their 3 ms
of work and a margin.

| Call | How to use it |
|-|-|
| `Scheduler(stages, period, margin)` | Make one for a chain of `stages` tasks. `period` is a first guess at the time between refreshes. `margin` is extra slack, which is 0.2 ms by default. |
| `refresh(now, stamp)` | Call it once at each refresh. It returns the frame to show, if there is one. |
| `finish(now, stage)` | Call it when the task that was woken has done its part. |
| `request(now)` | Call it when there's something new to show. |
| `set_mode(now, mode)` | It chooses between `:continuous`, which is the default, and `:on_demand`. |
| `state_period(now, period)` | Call it when you know the display's period. |
| `pick(now)` | Call it after any of those, and when the timer fires. It says what should run. |
| `report`, `take_report()` | The report has `shown`, `missed`, `idle`, `late`, `worst_delay`, `mean_delay()`, `worst_response` and `mean_response()`. Taking it starts a new one. |
| `period()` | It returns the fitted period. |
| `is_resting()` | It says whether the display's interrupt may be turned off. |

A call fails, and changes nothing, if `now` goes backward or the task that finishes isn't running.

You can try a workload without hardware. `local/framesched/display` is a simulated display, and
`local/framesched/machine` is a processor that drives a scheduler from it. The demo uses both. In
this folder, run `stet build demo/main.stet -o tmp/demo`, and then `tmp/demo`. This part of its
output shows the drawing task taking 5 ms longer for one frame:

```text
One row for each refresh: . background, i input, D drawing, c composing

|.........................................iiDDDDDDDDDDDDD.ccccc..| frame 101, 5.6 ms
|..........................................iiDDDDDDDDDDDDDDDDDDDD| missed
|DDDDDDDDDDccccc.................................................| frame 102, 22.6 ms
|..................iiDDDDDDDDDDD..........................ccccc..| frame 103, 11.9 ms
```

## The words used here
- A **stamp** is the time that the display gives for a refresh. One that's in the future is taken as
  `now`, and one that isn't at least 50 us after the last is **ignored**.
- The **rhythm**, or the **fit**, is the scheduler's estimate of the display's period and phase. It
  has **settled** once 8 stamps agree with it. The **mean error** is how far stamps usually are from
  its predictions.
- A **stray** is a stamp that's too far from any predicted refresh to be ordinary noise. A stamp is
  **lost** if the host never reports it. Stamps are **clean** if they're exact and none is lost.
- The rhythm is **in doubt** before it has settled, after a long rest with no stamps, and when each
  of the last two stamps was a stray or came after a stray or lost one. A frame that's planned then
  has its tasks start at once.
- A rhythm is **taken up** at the refresh where the scheduler drops its old one and goes by the new.
  That's a **new rate** if the period differs by over 0.2%, and by more than the stamps' noise. A
  small change that the fit follows gradually instead is **drift**.
- A refresh is **missed** if a new frame was wanted for it and none was shown. What something
  **costs** is the refreshes that are missed because of it.
- A frame's **input delay** runs from the wakeup of its first task to the refresh that shows it.

## Drawing on demand
Under a still screen, the chain can rest until a frame is requested. Here the simulated machine
makes the requests. A real host calls `request(now)`, and then `pick(now)`.

```stet
import local/framesched { Scheduler }
import local/framesched/display { Panel }
import local/framesched/machine { Machine, Workload }

const ms = 1_000_000

fn main() {
  var machine =
    Machine(Scheduler(1, 10 * ms), Panel { period: 10 * ms }, [Workload { least: 4 * ms }])
  machine.run(100, _ => {})  // It draws continuously for a second.
  _ = machine.scheduler.take_report()

  machine.scheduler.set_mode(machine.now, :on_demand)
  for time in [1052, 1053, 1057] { machine.request_at(time * ms) }
  machine.run(10, event => if event is :refreshed(_, some(frame)) {
    if frame.response_time is some(time) {
      Console.print("frame {frame.number} answered in {time / ms} ms")
    }
  })

  report = machine.scheduler.report
  Console.print("{report.shown} shown, {report.missed} missed and {report.idle} idle")
}
```

```text
frame 99 answered in 8 ms
frame 100 answered in 13 ms
2 shown, 0 missed and 8 idle
```

- **A request** waits until the first task is next woken, and that frame serves all that are
  waiting. So any number that come after a frame has begun get one more. A frame's `response_time`
  runs from the earliest that it served to its refresh. That's so in either mode.
- **At rest** no task is woken and no timer is asked for. The rhythm is still followed, and tasks
  keep their histories, so the next frame is just in time too.
- **Going to on demand** finishes a frame that has begun, and withdraws one that hasn't, unless a
  request is waiting. Going to continuous ends a rest, but isn't a request.
- **An idle refresh** isn't a miss. It's one that's reported at rest, or stamped no later than the
  end of the rest, or the first after that if the frame was aimed past it.

A resting host may turn the display's interrupt off, and must turn it on again when the rest ends.
If the last stamp is then over 8 periods old, the rhythm is in doubt until a stamp falls on a
predicted refresh or a new rhythm is taken up.

## Stating the period
A host that changes the display's rate can say so with `state_period`, which is called a
*statement*. **The change then costs at most one refresh,** if the stamps are clean and the chain
draws continuously and fits the new period with its margin. Make the call after the old rate's last
refresh, and before the new rate's first.

```stet
import local/framesched { Scheduler }
import local/framesched/display { Panel }
import local/framesched/machine { Machine, Workload }

const ms = 1_000_000

fn main() {
  var machine =
    Machine(Scheduler(1, 100 * ms), Panel { period: 100 * ms }, [Workload { least: 4 * ms }])
  machine.run(100, _ => {})
  _ = machine.scheduler.take_report()

  // A touch takes the display from 10 Hz to 100 Hz.
  machine.display.panel.period = 10 * ms
  machine.scheduler.state_period(machine.now, 10 * ms)
  machine.run(10, _ => {})

  report = machine.scheduler.report
  Console.print("{report.shown} shown and {report.missed} missed")
}
```

That prints `9 shown and 1 missed`. Without the call, 8 are missed.

- **The call only moves the clock.** It isn't a request, and ends no rest. The statement waits for
  the first refresh that's stamped later and isn't ignored, which may be the very first of all. A
  newer statement replaces a waiting one.
- **That refresh takes it up,** and the rhythm starts afresh with the stated period as its first
  guess. So it's in doubt until 8 stamps agree, and a wrong statement is corrected like any wrong
  guess. A finished frame is shown at that refresh, and any other is planned again. The refresh is
  counted as usual, and the histories, mode, requests and report are kept.
- **You needn't remember what you last said.** Stating the period in force starts the rhythm afresh
  too. But it isn't a new rate, so a task still isn't woken twice for a predicted refresh.

## When the display changes its rate unannounced
**A change from one steady rate to another costs at most 8 refreshes,** if the stamps are clean and
the chain fits the new period with its margin. The same goes for a wrong first guess. A few odd
stamps can't be told from noise, so the new rate is taken up by its 8th refresh. If the chain draws
continuously, each one after that shows a new frame. The frame in hand is shown by the first refresh
that its remaining work allows, which may be long before the `refresh_at` that its tasks were told.

That holds however soon the change follows a right first guess or statement. After a wrong one, it
holds once the old rate has had 16 refreshes.

## Rounded stamps and regular strays
**Stamps that are rounded to 1 or 0.1 ms do as well as random noise of that size,** by the 1,000th
refresh at a rate, and usually far sooner. At 144 Hz in whole milliseconds, a 4.1 ms chain then
misses nothing, and its input delay is about 5.1 ms.

**A late stamp that comes regularly,** as often as every 4th, costs no more for being there from the
start. Within 100 refreshes of a right first guess or statement, the delay is what it is when clean
stamps came first.

## Limits
These qualify the sections above. The figures for what has been missed are measurements, and other
inputs may do worse.

### Limits on the host
- Periods run from 0.1 ms to 1.05 s, times and margins run from 0 to 2^62 ns, and a chain has at
  least one stage. Any other argument isn't refused, but panics.
- Each refresh must be reported only once. A repeat of a stamp that's in the future looks like a new
  refresh, and can count as a miss.
- No history foretells a lone spike in a task's running time, so one can cost a refresh, as in the
  demo. A larger margin trades delay for fewer such misses.
- A timer that fires only on a tick can miss refreshes for good. At 120 Hz with a 4 ms tick, 17%
  were missed. Adding the tick to the margin cured every case that was tried.
- Drift can leave the predictions 1 ns late for good, so a margin of 0 only suits a display that
  doesn't drift.
- A scheduler call that's dated ahead of a simulated machine moves its display, whose next refresh
  then comes a period after the call. Date calls with `machine.now`, or use `request_at`.

### Limits on drawing on demand
- A request that leaves barely enough time for a refresh tries for it at once, with no margin, and
  may miss it.
- With the interrupt off between them, 8 evenly spaced frames look like a slow display, and that
  rate is taken up. The next request out of step waits about 9 refreshes, and the slow rate can
  outlast it. At 60 Hz, after 10 requests 100 ms apart, 200 that were 2,030 ms apart missed up to
  140 refreshes. Uneven frames, as in typing, can sometimes bring on a slow rate too. So for those,
  or a blinking cursor, state the period each time you turn the interrupt on. Or leave it on, or
  report one more refresh after each frame.
- Stating the period at each end of a rest slows a drag, since the chain may rest between any two
  frames, and tasks start at once after each statement. With a 125 Hz mouse at 60 Hz, input delay
  went from 5.5 to 12.8 ms.
- If the display's phase has moved while the interrupt was off, a drag can miss its first refresh.
  Stating the period doesn't save that one.
- A single stamp just before the rest ends counts as recent, even if the phase has moved. So the
  rhythm isn't in doubt, and the frame can miss one refresh.

### Limits on stating the period
- A statement that's made too early is a wrong one, since a refresh at the old rate takes it up.
- A host that restates the period every few refreshes never has its tasks woken just in time.
- If a statement that isn't a new rate gets a frame shown before the refresh that its tasks were
  told, the next frame is aimed past that one, which can be a miss. So a change that's too small to
  be a new rate can cost two refreshes, if the chain was too slow for the old period and the first
  new refresh comes early. For such a chain, so can a change to the first guess's period within the
  display's first 4 refreshes.
- A statement that isn't a new rate doesn't get a finished frame shown early if its tasks were told
  a time over 4 periods ahead. Stating too long a period before every refresh can bring that about.

### Limits on unannounced changes of rate
A change can cost more than 8 refreshes in three cases:
- A stray or lost stamp can start the count again, if it comes during the change or among the last
  two stamps before it. One such stamp can make the cost 16, as it does from 1 to 94 Hz when the 8th
  new stamp is 5 ms early. A second change can start the count again too, and one that comes under
  16 refreshes after a wrong guess or statement may count as a second.
- Noise can hide the change for a while. With 1 ms of it and a 4 ms chain, going from 10 to 144 Hz
  has cost 26.
- A change of under 0.4% may be followed as drift. One of up to 0.6% may be too, in the old rate's
  first 16 refreshes, or up to 0.67% if it has had only 8 or 9. With the default margin, it still
  costs a 4 ms chain no more than 8.

In all three, the fit can be slightly out for a while, and a chain passes over a refresh that it
seems too slow for. One that takes over about 90% of the period can then miss every other refresh,
which has cost up to 70.

Strays that leave no 8 good stamps in a row can hide a change of rate or phase until you state the
period, if the other stamps are noisy, or if the gap beside each stray passes for the old period. A
hidden change keeps costing refreshes. From 60 to 72 Hz, with 0.2 ms of noise and every 4th stamp
5 ms late, 18% were missed.

### Limits on rounded and stray stamps
- Where more than 24 gaps in a row between rounded stamps come out equal, the next may still pass
  for a jump in phase, and cost a refresh. That happens if the period is under a 25th of a tick from
  a whole number of the clock's ticks, as at 143 Hz in whole milliseconds.
- A stamp that's rounded up past `now` is cut back to it. If the period is very near a half or a
  third of a tick over a whole number, that can still cost a few refreshes in 100. So round down.
- A tick that's over a quarter of the period can, rarely, leave the period wrong.
- If the other stamps are noisy, a small regular stray may count as noise, which adds delay.
- Several strays close together can leave the period out on a steady display. The fit's correction
  can't be told from a change of rate, so it counts as one, and the frame in hand is planned again.

### Limits on true refreshes
The scheduler only knows stamps and predictions, and never the true time of a refresh. So if a stamp
is late, a frame that finished between the true refresh and the stamp counts as in time. With 1% of
runs spiking and 10% of stamps stray, that was 403 frames in a million, beside 7,452 misses.

If predictions slip by half a period, a task can be told two times that are nearest the same true
refresh. Those are for different frames, which are still shown finished and in order. This counts
the runs in which that happened, out of 200,000 runs of 60 refreshes from the very first stamp. The
first guess was 60 Hz, and strays were up to half a period late.

| Display | Noise | Strays | Runs |
|-|-|-|-:|
| 60 Hz | 0.2 or 1 ms | none | 0 |
| 60 Hz | 0.2 ms | 2% | 0 |
| 60 Hz | 0.2 ms | 10% | 10 |
| 60 Hz | 0.2 ms | 20% | 69 |
| 60 Hz | 1 ms | 10% | 50 |
| 60 Hz | 3.3 ms | none | 1,153 |
| 50 Hz | 0.2 ms | 10% | 1,058 |
| 71 Hz | 0.2 ms | 10% | 5,878 |
| 30 or 120 Hz | 0.2 ms | 10% | most |

With a wrong guess it nearly always happens in the first few refreshes, while the times still come
from the guess. So pass the display mode's real period.

Those runs had no statements. Restating the period before each refresh of a noisy display with
strays woke a task twice for a true refresh in 42 of 200 runs.

## What's proved
These rules go by the scheduler's own fit of the display: its period, its predicted refreshes and
the stamps' mean error. That the fit is near the truth is only tested, except on the steady display
below. The fitted period can move without a new rate being taken up, as it does with drift, and no
limit on that is proved. The rules hold for any number of stages, and any calls at any times, so
long as their arguments are [in range](#limits-on-the-host).

**Frames and wakeups** (proofs/frames.stet)
- A frame is never shown before all its stages finish, going by the refresh's stamp.
- Frames appear in order, and none is left out.
- Each task is woken once for each frame. The predicted refreshes that it's woken for are over half
  a period apart, unless a new rate was taken up between them.
- Every wakeup is for a predicted refresh in the future, and no frame starts until the one before
  it is shown, so there's no backlog.
- Background work isn't picked while a task is running.

**New rates** (proofs/rates.stet)
- A new rate differs from the old by over 0.2%. Unless the host stated it, it comes at least 8
  stamps after the last new rate, and at least 4 of the last 8 stamps were unexpected. 2 will do
  after 16 stamps, if the new rate halves the mean error.
  - None need be unexpected if it's the first new rate found since the first guess or the last
    statement, the old fit has at most 16 stamps, and the mean error falls to under an eighth.
  - A stamp is unexpected if it misses the next predicted refresh by over six times the mean error
    plus 0.4% of the period, or by over a quarter of the period.
  - Until 8 stamps agree, at the start or after a statement, every stamp counts as unexpected.

**The report** (proofs/report.stet)
- A frame's input time is when its first task was woken. It's late exactly when it's shown over half
  a fitted period after the refresh first planned for it.
- The report has exactly the frames, the late frames and the refreshes without a frame since it was
  last taken, and the frames' worst and mean input delay. It leaves out the very first refresh, any
  that the host doesn't report, and any that's ignored for being stamped under 50 us after the last.
- The report has exactly the worst and the mean of the frames' response times.

**Drawing on demand** (proofs/on_demand.stet)
- On demand, a frame begins only if a request is waiting. The chain rests exactly when it's on
  demand, with no frame begun and no request waiting, and then `pick` wakes nothing and sets no
  timer.
- No request is lost. Once the first refresh has come, and any frame that has begun is shown, `pick`
  answers a waiting request by waking the first task or by setting a timer.
- A frame's response time runs from the earliest request that it served, and is none if it served
  none.
- Each refresh that counts and has no new frame is either [idle](#drawing-on-demand) or missed.

**Stating the period** (proofs/stated.stet)
- The latest statement is taken up at the first refresh that's stamped later and isn't ignored, and
  at no other. The fit then starts afresh, as a new scheduler's would with that period.
- A finished frame is shown at that refresh. It may wait only if the statement is no new rate, and a
  task has been told a time over 4 periods later.
- For a host that never states a period, no frame is aimed before a refresh that a task was told at
  the same rate.

**A steady display** (proofs/steady.stet)
- If the stamps are exact, and the period is the first guess to the nanosecond, each wakeup names a
  true refresh, later than that task's last, and no new rate is ever taken up.
- That still holds with some stray stamps: up to 3 in any 8, if they come after 8 exact ones and are
  over 0.4% of a period out.
- It holds with lost stamps, if one stamp in any 8 comes exactly a period after the last exact one.
- It holds if the host states that same period, and the stamp that takes it up is exact. Strays must
  then wait for 8 exact stamps again.

**Budgets and single calls** (proofs/budget.stet, and the claims in framesched.stet and core/)
- A task's history is its last 16 runs, each timed from when it was due and capped at 4.3 s. Once
  there are 16, its budget is exactly the longest plus a quarter of their spread. So it covers each
  of them, and is never more than a quarter over the longest.
- A frame is aimed at the first predicted refresh that its remaining tasks allow, going by the
  shorter of each one's last two runs, and counting at most 3 periods of work. A frame that misses
  is aimed at the next one.
- That aim is over half a period after the refresh just reported. Unless there's a new rate, it's
  also that far past the previous frame's refresh, and any that earlier frames' tasks were told.
- Each wakeup is planned for the last moment that leaves the budgets, the margin and three times the
  mean error, or at once if that has passed or the rhythm is in doubt. It's always before the
  frame's refresh, so it's 1 ns sooner if the last task's budget, the margin and the error are all
  0.
- `pick` wakes the next task as soon as that moment comes, and until then asks for a timer for it.
- The end of a rest plans a frame in just that way, and puts the rhythm in doubt if the last stamp
  is over 8 periods old. Any other request or switch leaves the plan as it was, but for withdrawing
  a frame that hasn't begun and is no longer wanted.
- A frame that finishes in time is shown at the refresh that it's aimed at, and no sooner, unless a
  new rate or a statement is taken up first. Then a finished frame is shown at once, but for the
  limit of 4 periods above. An unfinished one keeps its progress, and is planned again.
- `state_period` changes nothing but the clock and the waiting statement.
- A call is refused only if `now` goes backward, or the task that finishes isn't running.
- `pick`, `finish`, `refresh`, `request`, `set_mode` and `state_period` end, and never allocate. No
  arithmetic or index in the scheduler can fail, short of a counter overflowing.

## What's only tested
Tests check the following, and no proof covers them.
- The fit is near the truth, so noise isn't taken for a new rate. It's compared with least squares
  in floats, and tried on noise, bursts of strays, and changes of rate and phase.
- A noisy display's rhythm comes out of doubt and stays out, so tasks are woken just in time. It's
  only proved that the doubt from a long rest ends at an expected stamp or a new rate.
- A real change of rate is taken up, and costs no more refreshes than this page says. That's tried
  on random rates, phases, chains and noise, after stray and lost stamps, and soon after a guess.
- Rounded stamps are recognized, and regular strays don't keep the rhythm from settling. That's
  tried on random rates, phases, ticks and strays.
- A stated change costs at most one refresh, and a noisy display's own period, when it's stated,
  isn't taken for a new rate.
- No task is woken twice for a true refresh of a noisy display, apart from the cases
  [above](#limits-on-true-refreshes).
- Few refreshes are missed, and the input delay is short.
- The simulated display and machine do what they should.

## Working on it
- **The scheduler** (framesched.stet) takes one frame at a time through the chain.
- **The fit** (core/fit.stet) is a least-squares line in fixed point that ignores strays.
- **The rhythm** (core/rhythm.stet) starts the fit again if one of its first 8 stamps misleads it.
  It also trains three challengers: a second fit (core/rival.stet), a streak of evenly spaced stamps
  (core/streak.stet) and a fit to rounded stamps (core/rounding.stet). `Rhythm.successor` decides
  when one takes over, going by the last 8 stamps (core/recent.stet).
- **A task's budget** (core/history.stet) is the longest of its last 16 runs, plus a quarter of
  their spread.
- **The plan** (core/plan.stet) starts at the predicted refresh, and takes off the margin, three
  times the stamps' mean error, and then each budget, last task first.
- **The proofs** about a series of calls are in proofs/, by subject, and proved.stet gathers them.
- **The tests** of one module are beside it. Those of the whole package are in tests/, by subject,
  and share the host and other helpers in tests/helpers/.

To check a change, run `stet prove --thorough`, and then `stet test --thorough --scripts`.
bench/main.stet runs a day at 240 Hz in about 2 s, or 100 ns a frame.
