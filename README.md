# framesched

A scheduling class that keeps a dragged object close to the finger. It predicts each screen refresh
from noisy timestamps, and wakes a chain of tasks (say input, drawing and composing) as late as it
safely can, preempting background work. With about 4 ms of work at 60 Hz, input is 5.8 ms old when
it reaches the screen, where starting at the previous refresh makes it 16.7 ms.

It reads no clock and starts no task. The host passes in the time, in nanoseconds, and does what it
says. It uses only integers, and keeps 16 running times for each task.

## Use it
Add the package with `stet add DIR local/framesched`, where DIR is this folder.

```stet
import local/framesched { Scheduler }

fn main() {
  var scheduler = Scheduler(stages: 3, period: 16_666_667), now = 0
  for n in 1..=60 {
    // The display's interrupt: the time now, and the display's stamp.
    now = max(now, n * 16_666_667)
    if scheduler.refresh(now, now) is some(frame) {
      Console.print("frame {frame.number} has input from {frame.shown_at - frame.input_at} ns ago")
    }

    loop {
      match scheduler.pick(now) {
        :wake(wakeup) => {
          now += 1_000_000  // The task runs, for 1 ms.
          scheduler.finish(now, wakeup.stage)
        }
        :background_until(due) => now = due  // Other work runs until the timer fires.
        :keep_running(_) | :background => break
      }
    }
  }

  Console.print("{scheduler.report.missed} refreshes were missed")
}
```

The delay falls from 16.7 ms to 3.2 ms once each task has run 16 times.

| Call | When to make it |
|-|-|
| `Scheduler(stages, period, margin)` | Once. `period` is a first guess. `margin` is extra slack, 0.2 ms by default. |
| `refresh(now, stamp)` | At each refresh. It returns the frame to show, if there is one. |
| `finish(now, stage)` | When the task that was woken has done its part. |
| `pick(now)` | After either of those, and when the timer fires. It says what should run. |
| `report`, `take_report()` | For `shown`, `missed`, `late`, `worst_delay` and `mean_delay()`. Taking it starts a new one. |
| `period()` | For the fitted period. |

A call fails, and changes nothing, if `now` goes backward or the task that finishes isn't running.

To try a workload without hardware, `local/framesched/display` is a display with noisy, stray and
lost stamps, and `local/framesched/machine` is a processor that drives a scheduler from it. The demo
uses both. Build it with `stet build demo/main.stet -o tmp/demo`, and run `tmp/demo`:

```text
One row for each refresh: . background, i input, D drawing, c composing

|.........................................iiDDDDDDDDDDDDD.ccccc..| frame 101, 5.6 ms
|..........................................iiDDDDDDDDDDDDDDDDDDDD| missed
|DDDDDDDDDDccccc.................................................| frame 102, 22.6 ms
|..................iiDDDDDDDDDDD..........................ccccc..| frame 103, 11.9 ms
```

That miss is the price of waking late: no history foretells a lone spike. A larger margin trades
delay for fewer of them. bench/main.stet runs a day at 240 Hz in about 2 s, or 100 ns a frame.

## When the display changes its rate
**A change from one steady rate to another costs at most 8 refreshes,** if the stamps are clean and
the chain fits the new period with its margin. The same goes for a wrong first guess. A few odd
stamps can't be told from noise, so the new rate is taken up at its 8th refresh, and each one after
that shows a new frame. The frame in hand is shown by the first refresh that its remaining work
allows, which may be long before the `refresh_at` that its tasks were told.

It can cost more in two cases:
- A stray or lost stamp during the change, or a second change, can start the count again.
- A change of under 0.4% is followed gradually, as drift, and so is a modest one before the old rate
  has had 8 refreshes. A 4 ms chain still loses no more than 8, but one that all but fills the
  period can miss every other refresh for a few hundred.

## How it works
- **The rhythm** (core/fit.stet, core/rhythm.stet) is a least-squares line in fixed point that
  ignores stray stamps. A second fit takes over when the display changes its rate or phase.
- **A task's budget** (core/history.stet) is the longest of its last 16 runs, plus a quarter of
  their spread.
- **The plan** (core/plan.stet) starts at the predicted refresh, and takes off the margin, three
  times the stamps' mean error, and then each budget, last task first.

## What's proved
For any number of stages, and any calls at any times (proved.stet):
- A frame is never shown before all its stages finish, going by the refresh's stamp.
- Frames appear in order, and none is left out.
- Each task is woken once for each frame, and the predicted refreshes that it's woken for are more
  than half a fitted period apart, unless a new rate was taken up between them.
- Every wakeup is for a predicted refresh in the future, and no frame starts until the one before
  it is shown, so there's no backlog.
- Background work isn't picked while a task is running.

For each call (framesched.stet and core/):
- Each wakeup is planned for the last moment that leaves the budgets and the margins, or at once if
  that has passed or the rhythm is in doubt. A budget covers every run in the task's history.
- `pick` wakes the next task as soon as that moment has come, and until then asks for a timer for it.
- A frame that finishes in time isn't held past the refresh that it's aimed at, or at which a new
  rate is taken up. An unfinished one then keeps its progress, and is planned again for a refresh at
  most 4 fitted periods ahead.
- Each new refresh after the first is counted once, as shown or missed.
- `pick`, `finish` and `refresh` end, and never allocate. No arithmetic or index in the scheduler
  can fail, short of a counter overflowing. That its arguments are in range is checked at run time.

## What's only tested
- That predictions are near the display's true refreshes, and so that no task is woken twice for a
  true one. The fit is compared with least squares in floats, and tried on changes of rate and phase.
- When a new rate is taken up, how many refreshes a change costs, and that the frame in hand gets
  the first refresh that its work allows. These are tried on random rates, phases and chains.
- The fitted period, the margin that's allowed for noise, and when the rhythm is in doubt.
- That the history holds the last 16 running times, and that the chain picks the first refresh that
  it has time for.
- The input delay, the count of late frames, and how few refreshes are missed.
- The simulated display and machine.
