// Helpers for tests that run the simulated machine, whose stamps and running times are random.
import framesched { Frame, Report, Scheduler, Span, Stage, Time }
import random
import framesched/display { Panel }
import framesched/machine { Event, Machine, Workload }
import ./times { ms, us }

// Together these take 3.4 to 4.7 ms.
pub const drag = [
  Workload { least: 100 * us, spread: 100 * us },
  Workload { least: 2500 * us, spread: 1000 * us },
  Workload { least: 800 * us, spread: 200 * us },
]

// These take 4.1 ms, unless drawing is given another time.
pub fn exact_chain(drawing: Span = 3 * ms) -> List<Workload> {
  [300 * us, drawing, 800 * us].map(least => Workload { least })
}

// Its scheduler guessed 60 Hz, and has had 100 refreshes to settle.
pub fn machine_for(panel: Panel, workloads: [Workload] = drag, seed: Int = 0) -> Machine {
  var machine = Machine(Scheduler(workloads.size, 16_666_667), panel, workloads, seed)
  _ = measure(edit machine, 100)
  machine
}

// Runs the machine, and takes its report.
pub fn measure(edit machine: Machine, refreshes: Size) -> Report {
  machine.run(refreshes, _ => {})
  machine.scheduler.take_report()
}

pub fn record(edit machine: Machine, refreshes: Size) -> List<Event> {
  var events = List<Event>()
  machine.run(refreshes, event => events.push(event))
  events
}

// What each refresh showed.
pub fn screens(events: [Event]) -> List<Frame?> {
  var shown = List<Frame?>()
  for event in events {
    if event is :refreshed(_, frame) { shown.push(frame) }
  }

  shown
}

// Up to one request for each refresh, at any moments in the next `refreshes`.
pub fn request_at_random(
  edit machine: Machine,
  edit rng: random.Rng,
  refreshes: Int,
) -> List<Time> {
  span = refreshes * machine.display.panel.period
  times = List.filled_by(rng.between(0, refreshes), _ => Time(machine.now + rng.below(span)))
  for time in times { machine.request_at(time) }
  times
}

// Counts the wakeups that name a true refresh that their task has had already, or has passed. The
// true refreshes are at the multiples of `period`.
pub fn repeated_wakeups(events: [Event], period: Int) -> Int {
  var last = Map<Stage, Int>(), repeats = 0
  for event in events {
    :woke(_, wakeup) = event else continue
    nearest = (wakeup.refresh_at + period / 2) / period
    if nearest <= (last.get(wakeup.stage) else 0) { repeats += 1 }
    last[wakeup.stage] = nearest
  }

  repeats
}
