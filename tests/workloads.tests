// Chains that spike, are slow or have no margin, and hosts that are slow.
import framesched { Scheduler }
import random
import framesched/display { Panel }
import framesched/machine { Machine, Workload }
import ./helpers/host { Host }
import ./helpers/simulation { drag, machine_for, measure, record, screens }
import ./helpers/times { any_period, ms, us }

test "a spike costs the refreshes that it covers, and no more" {
  var machine = machine_for(Panel {})
  machine.workloads[1].least = 500 * ms
  _ = measure(edit machine, 1)
  machine.workloads[1] = drag[1]
  totals = measure(edit machine, 100)
  expect totals.missed == 29 and totals.late == 1
  expect measure(edit machine, 100).worst_delay is some(delay) and delay < 6 * ms
}

test "a chain that's slower than the display settles on every other refresh" {
  var machine = machine_for(Panel {}, [Workload { least: 20 * ms }])
  totals = measure(edit machine, 100)
  expect (totals.shown, totals.missed, totals.late) == (50, 50, 0)
  expect totals.worst_delay == 20_200 * us
}

test "a task that needs over 4 refreshes is told the 4th, and is late with every frame" {
  var host = Host.driving(Scheduler(1, 10 * ms), [45 * ms])
  host.next_refresh = 0
  _ = host.report_at(2000 * ms)
  expect host.screens().last() == (39, 2000 * ms)
  expect host.wakeups.last() == 2000 * ms and host.told.last() == 2040 * ms
  host.forget()

  totals = host.report_at(3000 * ms)
  expect host.screens()[0] == (40, 2050 * ms) and host.frames[0].is_late
  expect (totals.shown, totals.missed, totals.late) == (20, 80, 20)
  expect totals.worst_delay == 50 * ms
}

test "a chain that takes exactly one period gets every refresh" {
  var machine = machine_for(Panel { period: 10 * ms }, [Workload { least: 10 * ms }])
  expect measure(edit machine, 100).missed == 0
}

test "with no margin, a last task that takes no time costs no refresh" {
  runs: List<Int> = each([3 * ms, 0], [0])
  workloads = runs.map(least => Workload { least })
  var machine = Machine(Scheduler(runs.size, 10 * ms, 0), Panel { period: 10 * ms }, workloads)
  shown = screens(record(edit machine, 1000))
  totals = machine.scheduler.report
  expect (totals.shown, totals.missed, totals.late) == (999, 0, 0)
  expect shown[999] is some(last) and last.shown_at - last.input_at - runs.sum() is 0..=1
}

test "with no margin, a first guess that was too long costs no refresh" {
  scheduler = Scheduler(1, 10 * ms + each(1, ms), 0)
  var machine = Machine(scheduler, Panel { period: 10 * ms }, [Workload { least: 3 * ms }])
  expect measure(edit machine, 1000).missed == 0
}

test "on a perfect display, no chain that's shorter than the period needs a margin" (seed: u32) {
  var rng = random.new(seed)
  period = any_period(edit rng)
  var room = period - 1
  workloads = List.filled_by(rng.between(1, 4), _ => {
    least = [0, min(1, room), rng.between(0, room), room][rng.below(4)]
    room -= least
    Workload { least }
  })

  var machine = Machine(Scheduler(workloads.size, period, 0), Panel { period }, workloads)
  totals = measure(edit machine, 60)
  expect (totals.shown, totals.missed, totals.late) == (59, 0, 0)
}

test "a host whose timers are later than the whole chain still gets its frames" {
  var machine = machine_for(Panel {}, [Workload { least: 100 * us }])
  machine.preempt_delay = 4 * ms
  expect measure(edit machine, 1000).missed <= 10
}

test "reports that lag by more than a period don't stop the frames" {
  var machine = machine_for(Panel { report_delay: 20 * ms })
  expect measure(edit machine, 100).shown == 50
}
