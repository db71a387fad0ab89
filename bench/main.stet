// Times the scheduler's calls for a day of frames at 240 Hz, on a host that does nothing else.
import framesched { Scheduler }
import random

const period = 4_166_667
const refreshes = 24 * 3600 * 240
const stages = 3

fn main() {
  var scheduler = Scheduler(stages, period), rng = random.new(1), now = 0
  start = Clock.monotonic()
  for n in 1..=refreshes {
    // Stamps have 131 us of noise, and each task takes 500 to 631 us.
    now = max(now, n * period + Int(rng.next() >> 47))
    _ = scheduler.refresh(now, now)
    loop {
      match scheduler.pick(now) {
        :wake(wakeup) => {
          now += 500_000 + Int(rng.next() >> 47)
          scheduler.finish(now, wakeup.stage)
        }
        :background_until(due) => now = due
        :keep_running(_) | :background => break
      }
    }
  }

  elapsed = Clock.monotonic() - start
  report = scheduler.report
  Console.print(
    "{report.shown.with_commas()} frames shown and {report.missed} missed, in {elapsed}"
  )
  Console.print("{elapsed.micros() * 1000 / refreshes} ns for all the calls of one frame")
}
