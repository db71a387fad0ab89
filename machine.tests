import ./framesched { Period }
import ./tests/helpers/host { Host }
import ./tests/helpers/simulation {
  drag, exact_chain, machine_for, measure, record, repeated_wakeups, screens,
}
import ./tests/helpers/times { any_period, ms, us }

test "in a perfect world, the delay is the work and the margin, and the rest is background time" {
  var machine =
    machine_for(Panel { period: 10 * ms }, [Workload { least: ms }, Workload { least: 3 * ms }])
  before = machine.background_time
  totals = measure(edit machine, 100)
  expect totals.missed == 0 and totals.mean_delay() == 4200 * us and totals.worst_delay == 4200 * us
  expect machine.background_time - before == 600 * ms
}

test "with noise everywhere, input is under 6 ms old and hardly a refresh is missed" {
  period = each(16_683_350, 8_333_333, 6_944_444)
  var machine =
    machine_for(Panel { period, noise: 200 * us, report_delay: 30 * us }, seed: each(0..3))
  machine.preempt_delay = 50 * us
  totals = measure(edit machine, 3000)
  expect totals.missed <= 3 and totals.mean_delay() is some(delay) and delay < 6 * ms
}

test "a spike costs the refreshes that it covers, and no more" {
  var machine = machine_for(Panel {})
  machine.workloads[1].least = 500 * ms
  _ = measure(edit machine, 1)
  machine.workloads[1] = drag[1]
  totals = measure(edit machine, 100)
  expect totals.missed == 29 and totals.late == 1
  expect measure(edit machine, 100).worst_delay is some(delay) and delay < 6 * ms
}

test "a chain that's slower than the display settles on every other refresh" {
  var machine = machine_for(Panel {}, [Workload { least: 20 * ms }])
  totals = measure(edit machine, 100)
  expect (totals.shown, totals.missed, totals.late) == (50, 50, 0)
  expect totals.worst_delay == 20_200 * us
}

test "a chain that takes exactly one period gets every refresh" {
  var machine = machine_for(Panel { period: 10 * ms }, [Workload { least: 10 * ms }])
  expect measure(edit machine, 100).missed == 0
}

test "with no margin, a last task that takes no time costs no refresh" {
  runs: List<Int> = each([3 * ms, 0], [0])
  workloads = runs.map(least => Workload { least })
  var machine = Machine(Scheduler(runs.size, 10 * ms, 0), Panel { period: 10 * ms }, workloads)
  shown = screens(record(edit machine, 1000))
  totals = machine.scheduler.report
  expect (totals.shown, totals.missed, totals.late) == (999, 0, 0)
  expect shown[999] is some(last) and last.shown_at - last.input_at - runs.sum() is 0..=1
}

test "with no margin, a first guess that was too long costs no refresh" {
  scheduler = Scheduler(1, 10 * ms + each(1, ms), 0)
  var machine = Machine(scheduler, Panel { period: 10 * ms }, [Workload { least: 3 * ms }])
  expect measure(edit machine, 1000).missed == 0
}

test "on a perfect display, no chain that's shorter than the period needs a margin" (seed: u32) {
  var rng = random.new(seed)
  period = any_period(edit rng)
  var room = period - 1
  workloads = List.filled_by(rng.between(1, 4), _ => {
    least = [0, min(1, room), rng.between(0, room), room][rng.below(4)]
    room -= least
    Workload { least }
  })

  var machine = Machine(Scheduler(workloads.size, period, 0), Panel { period }, workloads)
  totals = measure(edit machine, 60)
  expect (totals.shown, totals.missed, totals.late) == (59, 0, 0)
}

test "a host whose timers are later than the whole chain still gets its frames" {
  var machine = machine_for(Panel {}, [Workload { least: 100 * us }])
  machine.preempt_delay = 4 * ms
  expect measure(edit machine, 1000).missed <= 10
}

test "reports that lag by more than a period don't stop the frames" {
  var machine = machine_for(Panel { report_delay: 20 * ms })
  expect measure(edit machine, 100).shown == 50
}

test "stray and lost stamps don't spoil the rhythm" {
  var machine = machine_for(Panel { noise: 200 * us, lost: 20, strays: 20 }, seed: each(0..3))
  totals = measure(edit machine, 3000)
  expect totals.missed <= 3 and totals.mean_delay() is some(delay) and delay < 6500 * us
}

test "another display can be put in between runs" {
  var machine = machine_for(Panel {})
  machine.display = Display(Panel { period: 10 * ms })
  expect measure(edit machine, 100).missed <= 8 and machine.scheduler.period() == 10 * ms
}

test "another scheduler can be put in while a task is running" {
  var machine = machine_for(Panel {}, [Workload { least: 20 * ms }])
  _ = measure(edit machine, each(0, 1))
  machine.scheduler = Scheduler(1, 16_666_667, margin: ms)
  _ = measure(edit machine, 100)
  expect measure(edit machine, 100).mean_delay() == 21 * ms
}

test "a machine can be made with a scheduler that has been used" {
  var machine = Machine(machine_for(Panel {}).scheduler, Panel {}, drag)
  expect measure(edit machine, 100).missed <= 8
}

test "a machine settles on whatever display and scheduler it's given between runs" (seed: u32) {
  var rng = random.new(seed)

  // Each has a time and a rate of its own, and may be stopped at any stage of a frame.
  var machines = List.filled_by(2, _ => {
    panel = Panel { period: rng.between(ms, 30 * ms), lost: rng.below(300) }
    var machine = Machine(Scheduler(3, panel.period), panel, exact_chain(), rng.below(1 << 32))
    _ = measure(edit machine, rng.below(60))
    machine
  })

  var machine = copy machines[0]
  if rng.below(2) == 0 { machine.display = machines[1].display }
  if rng.below(2) == 0 { machine.scheduler = machines[1].scheduler }
  machine.display.panel = Panel { period: 10 * ms }
  before = machine.now
  _ = measure(edit machine, 1)
  expect machine.now > before

  _ = measure(edit machine, 200)
  totals = measure(edit machine, 20)
  expect totals.shown == 20 and totals.worst_delay is some(delay) and delay < 4400 * us
}

// The proofs only know predicted refreshes. This checks the rules against the display's true ones,
// and the report against the events, with chains from idle to hopelessly slow.
fn expect_rules_hold(seed: u32) {
  var rng = random.new(seed)
  period = rng.between(4 * ms, 40 * ms)
  panel = Panel {
    period,
    noise: rng.below(period / 20),
    lost: rng.below(30),
    strays: rng.below(30),
  }

  workloads = List.filled_by(rng.between(1, 5), _ => Workload {
    least: rng.below(period / 3),
    spread: rng.below(period / 3),
    spike: rng.below(5 * period),
    spikes: rng.below(100),
  })

  var machine = machine_for(panel, workloads, seed)
  machine.preempt_delay = rng.below(period / 10)
  events = record(edit machine, 200)
  expect repeated_wakeups(events, period) == 0

  var inputs = Map<Int, Int>(), finished = 0
  var frames = List<Frame>(), missed = 0
  for event in events {
    match event {
      :woke(now, wakeup) => if wakeup.stage == 0 { inputs[wakeup.frame] = now }
      :finished(_, _) => finished += 1
      :refreshed(refresh, shown) => if shown is some(frame) {
        // The first frame may have begun before the recording did.
        if frames.last() is some(last) {
          expect frame.number == last.number + 1 and finished == workloads.size
          expect inputs.get(frame.number) == frame.input_at and frame.shown_at == refresh.stamp
        }

        frames.push(frame)
        finished = 0
      } else if not refresh.is_lost {
        missed += 1
      }
    }
  }

  totals = machine.scheduler.report
  delays = frames.map(frame => frame.shown_at - frame.input_at)
  expect totals.shown == frames.size and totals.shown >= 30 and totals.missed == missed
  expect totals.late == frames.count(frame => frame.is_late)
  expect totals.worst_delay == delays.max() and totals.mean_delay() == delays.sum() / delays.size
}

test "the rules hold at the display's true refreshes" (seed: u32) { expect_rules_hold(seed) }

test "they hold when a burst of strays leaves the period a little out, and it's corrected" {
  expect_rules_hold(each(143_819, 449_450, 905_502, 2_258_667_167))
}

test "they hold when a few strays come close together on a noisy display" {
  expect_rules_hold(each(297_753, 365_037))
}

// The first stamps are when the fit is easiest to mislead.
test "strays from the very first stamp don't get a task woken twice for a true refresh" {
  panel = Panel { noise: 200 * us, strays: each(20, 100), lost: each(0, 30) }
  bad_seeds = List.filled_by(1000, seed => seed).filter(seed => {
    var machine = Machine(Scheduler(drag.size, 16_666_667), panel, drag, seed)
    repeated_wakeups(record(edit machine, 40), panel.period) > 0
  })

  expect bad_seeds == []
}

type Call = pick | finish(u8) | refresh(i32) | state_period(Period)

test "whatever came before, a steady display soon gets a fresh frame at every refresh" (
  calls: List<(u32, Call)>,
  guess: Period,
) {
  var scheduler = Scheduler(drag.size, guess), now = 0
  for (wait, call) in calls {
    now += wait
    match call {
      :pick => _ = scheduler.pick(now)
      :finish(stage) => scheduler.finish(now, stage % 3) catch :not_running {}
      :refresh(error) => _ = scheduler.refresh(now, max(now + error, 0))
      :state_period(period) => scheduler.state_period(now, period)
    }
  }

  // Each task now takes 1 ms, on a 100 Hz display.
  var host = Host.driving(scheduler, [ms, ms, ms], now)
  _ = host.run(10 * ms, 900)
  totals = host.run(10 * ms, 100)
  expect totals.shown == 100
  expect totals.worst_delay is some(delay) and delay < 3300 * us
}

test "stamps that are a fifth of a period out still give nearly every frame" {
  var machine = machine_for(Panel { noise: 3333 * us }, seed: each(0..5))
  expect measure(edit machine, 3000).missed <= 30
}

// The limits are what the scheduler did before it looked for patterns in the stamps.
test "looking for patterns costs displays with random noise, strays and losses nothing" {
  var missed = 0, delay = 0
  for seed in 0..2000 {
    noise = [0, 50 * us, 200 * us, ms][seed % 4]
    panel = Panel { noise, strays: [0, 20, 100][seed % 3], lost: seed % 5 * 10 }
    var machine = Machine(Scheduler(3, panel.period), panel, exact_chain(), seed)
    totals = measure(edit machine, 60)
    missed += totals.missed
    delay += totals.mean_delay() else panic("frames were shown")
  }

  expect missed <= 31 and delay / 2000 <= 8_946_385
}

// Making requests.

// It has drawn continuously at 100 Hz, and switched to on demand at 1000 ms.
fn resting_machine() -> Machine {
  var machine = Machine(Scheduler(3, 10 * ms), Panel { period: 10 * ms }, exact_chain())
  _ = measure(edit machine, 100)
  machine.scheduler.set_mode(machine.now, :on_demand)
  machine
}

test "a machine makes the requests that it's given, in any order, and rests between them" {
  var machine = resting_machine()
  for time in [1058 * ms, 1052 * ms, 1_056_500 * us, 1052 * ms, 2000 * ms] {
    machine.request_at(time)
  }

  before = machine.background_time
  totals = measure(edit machine, 10)
  expect (totals.shown, totals.missed, totals.idle) == (2, 0, 8)
  expect totals.worst_response == 13_500 * us and totals.mean_response() == 10_750 * us
  expect machine.background_time - before == 100 * ms - 8200 * us

  // The last one is kept for a later run.
  expect measure(edit machine, 100).shown == 1
}

test "a request at the moment of a wakeup is served by that frame" {
  var machine = resting_machine()
  machine.request_at(1052 * ms)
  machine.request_at(1_055_700 * us)
  expect measure(edit machine, 10).shown == 1
}

test "a request whose time has passed is made as the next run starts" {
  var machine = resting_machine()
  machine.request_at(0)
  expect measure(edit machine, 1).worst_response == 10 * ms
}

test "a machine acts on a switch or a request that was made between runs" {
  var machine = resting_machine()
  expect measure(edit machine, 5).idle == 5
  if each(true, false) {
    machine.scheduler.set_mode(machine.now, :continuous)
  } else {
    machine.scheduler.request(machine.now)
  }

  expect measure(edit machine, 1).worst_delay == 4300 * us
}
