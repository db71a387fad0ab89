// Steady displays whose stamps are noisy, stray or lost at random.
import framesched { Frame, Period, Scheduler }
import random
import framesched/display { Panel }
import framesched/machine { Machine, Workload }
import ./helpers/host { Host }
import ./helpers/simulation { drag, exact_chain, machine_for, measure, record, repeated_wakeups }
import ./helpers/times { ms, us }

test "with noise everywhere, input is under 6 ms old and hardly a refresh is missed" {
  period = each(16_683_350, 8_333_333, 6_944_444)
  var machine =
    machine_for(Panel { period, noise: 200 * us, report_delay: 30 * us }, seed: each(0..3))
  machine.preempt_delay = 50 * us
  totals = measure(edit machine, 3000)
  expect totals.missed <= 3 and totals.mean_delay() is some(delay) and delay < 6 * ms
}

test "stray and lost stamps don't spoil the rhythm" {
  var machine = machine_for(Panel { noise: 200 * us, lost: 20, strays: 20 }, seed: each(0..3))
  totals = measure(edit machine, 3000)
  expect totals.missed <= 3 and totals.mean_delay() is some(delay) and delay < 6500 * us
}

test "stamps that are a fifth of a period out still give nearly every frame" {
  var machine = machine_for(Panel { noise: 3333 * us }, seed: each(0..5))
  expect measure(edit machine, 3000).missed <= 30
}

// The limits are what the scheduler did before it looked for patterns in the stamps.
test "looking for patterns costs displays with random noise, strays and losses nothing" {
  var missed = 0, delay = 0
  for seed in 0..2000 {
    noise = [0, 50 * us, 200 * us, ms][seed % 4]
    panel = Panel { noise, strays: [0, 20, 100][seed % 3], lost: seed % 5 * 10 }
    var machine = Machine(Scheduler(3, panel.period), panel, exact_chain(), seed)
    totals = measure(edit machine, 60)
    missed += totals.missed
    delay += totals.mean_delay() else panic("frames were shown")
  }

  expect missed <= 31 and delay / 2000 <= 8_946_385
}

// The proofs only know predicted refreshes. This checks the rules against the display's true ones,
// and the report against the events, with chains from idle to hopelessly slow.
fn expect_rules_hold(seed: u32) {
  var rng = random.new(seed)
  period = rng.between(4 * ms, 40 * ms)
  panel = Panel {
    period,
    noise: rng.below(period / 20),
    lost: rng.below(30),
    strays: rng.below(30),
  }

  workloads = List.filled_by(rng.between(1, 5), _ => Workload {
    least: rng.below(period / 3),
    spread: rng.below(period / 3),
    spike: rng.below(5 * period),
    spikes: rng.below(100),
  })

  var machine = machine_for(panel, workloads, seed)
  machine.preempt_delay = rng.below(period / 10)
  events = record(edit machine, 200)
  expect repeated_wakeups(events, period) == 0

  var inputs = Map<Int, Int>(), finished = 0
  var frames = List<Frame>(), missed = 0
  for event in events {
    match event {
      :woke(now, wakeup) => if wakeup.stage == 0 { inputs[wakeup.frame] = now }
      :finished(_, _) => finished += 1
      :refreshed(refresh, shown) => if shown is some(frame) {
        // The first frame may have begun before the recording did.
        if frames.last() is some(last) {
          expect frame.number == last.number + 1 and finished == workloads.size
          expect inputs.get(frame.number) == frame.input_at and frame.shown_at == refresh.stamp
        }

        frames.push(frame)
        finished = 0
      } else if not refresh.is_lost {
        missed += 1
      }
    }
  }

  totals = machine.scheduler.report
  delays = frames.map(frame => frame.shown_at - frame.input_at)
  expect totals.shown == frames.size and totals.shown >= 30 and totals.missed == missed
  expect totals.late == frames.count(frame => frame.is_late)
  expect totals.worst_delay == delays.max() and totals.mean_delay() == delays.sum() / delays.size
}

test "the rules hold at the display's true refreshes" (seed: u32) { expect_rules_hold(seed) }

test "the rules hold when a burst of strays leaves the period a little out, and it's corrected" {
  expect_rules_hold(each(143_819, 449_450, 905_502, 2_258_667_167))
}

test "the rules hold when a few strays come close together on a noisy display" {
  expect_rules_hold(each(297_753, 365_037))
}

// The first stamps are when the fit is easiest to mislead.
test "strays from the very first stamp don't get a task woken twice for a true refresh" {
  panel = Panel { noise: 200 * us, strays: each(20, 100), lost: each(0, 30) }
  bad_seeds = List.filled_by(1000, seed => seed).filter(seed => {
    var machine = Machine(Scheduler(drag.size, 16_666_667), panel, drag, seed)
    repeated_wakeups(record(edit machine, 40), panel.period) > 0
  })

  expect bad_seeds == []
}

type Call = pick | finish(u8) | refresh(i32) | state_period(Period)

test "whatever came before, a steady display soon gets a fresh frame at every refresh" (
  calls: List<(u32, Call)>,
  guess: Period,
) {
  var scheduler = Scheduler(drag.size, guess), now = 0
  for (wait, call) in calls {
    now += wait
    match call {
      :pick => _ = scheduler.pick(now)
      :finish(stage) => scheduler.finish(now, stage % 3) catch :not_running {}
      :refresh(error) => _ = scheduler.refresh(now, max(now + error, 0))
      :state_period(period) => scheduler.state_period(now, period)
    }
  }

  // Each task now takes 1 ms, on a 100 Hz display.
  var host = Host.driving(scheduler, [ms, ms, ms], now)
  _ = host.run(10 * ms, 900)
  totals = host.run(10 * ms, 100)
  expect totals.shown == 100
  expect totals.worst_delay is some(delay) and delay < 3300 * us
}
