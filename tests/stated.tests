// Stating the display's period. A Host's tasks take 0.3, 3 and 0.8 ms.
import framesched { Scheduler }
import random
import framesched/display { Panel }
import framesched/machine { Event, Machine, Workload }
import ./helpers/host { Host, counts, resting, warmed_up }
import ./helpers/simulation {
  drag, machine_for, measure, record, repeated_wakeups, request_at_random,
}
import ./helpers/times { any_period, ms, second, us }

// The display has refreshed every 100 up to 9900. After 10,000 it will refresh every 10.
fn before_last_slow_refresh() -> Host {
  var host = Host(100 * ms)
  host.next_refresh = 0
  host.run_until(9900 * ms)
  host.period = 10 * ms
  host
}

// It has shown frame 99 at the last slow refresh, and taken the report.
fn at_last_slow_refresh() -> Host {
  var host = before_last_slow_refresh()
  _ = host.report_at(10_000 * ms)
  expect host.screens().last() == (99, 10_000 * ms)
  host.forget()
  host
}

fn expect_one_miss(edit host: Host) {
  expect host.period_at(10_009_900 * us) == 100 * ms
  for n in 1..=10 { expect host.period_at(10_000 * ms + n * 10 * ms) == 10 * ms }
  expect counts(host.report_at(10_100 * ms)) == (9, 1, 0)
  expect host.wakeups[..3] == [10_010 * ms, 10_010_300 * us, 10_013_300 * us]
  expect host.screens()[0] == (100, 10_020 * ms) and not host.frames[0].is_late
  expect host.delays()[..7] == [10 * ms; 7]
  expect host.wakeups[3 * 7] == 10_085_700 * us and host.screens()[7] == (107, 10_090 * ms)
}

test "a stated change to a faster rate costs one refresh" {
  var host = at_last_slow_refresh()
  host.state_period(10_002 * ms, 10 * ms)
  expect_one_miss(edit host)
}

test "a newer statement replaces a waiting one, and one from the past is refused" {
  var host = at_last_slow_refresh()
  host.state_period(10_001 * ms, 50 * ms)
  host.state_period(10_002 * ms, 10 * ms)
  before = copy host.scheduler
  expect host.scheduler.state_period(10_001 * ms, 20 * ms) fails :clock_went_back
  expect host.scheduler == before
  expect_one_miss(edit host)
}

test "a statement waits through a refresh that's stamped at the time of the call" {
  var host = before_last_slow_refresh()
  host.run_until(9_999_900 * us)
  host.scheduler.state_period(10_000 * ms, 10 * ms)
  _ = host.report_at(10_000 * ms)
  host.forget()
  expect_one_miss(edit host)
}

test "a statement waits through a refresh that's ignored" {
  var host = at_last_slow_refresh()
  host.state_period(10_000_010 * us, 10 * ms)
  host.refresh(10_000_040 * us, 10_000_040 * us)
  host.next_refresh = 10_010 * ms
  expect_one_miss(edit host)
}

test "a statement waits through an old refresh that's reported late, or is stamped in the future" {
  var host = before_last_slow_refresh()
  host.next_refresh = 10_010 * ms
  host.state_period(10_001 * ms, 10 * ms)
  (time, stamp) = each((10_002 * ms, 10_000 * ms), (10_001 * ms, 10_005 * ms))
  host.refresh(time, stamp)
  host.next_refresh = 10_010 * ms
  expect host.period_at(10_009_900 * us) == 100 * ms and host.period_at(10_010 * ms) == 10 * ms
}

test "a statement ends no rest, and its refresh can be idle" {
  var host = at_last_slow_refresh()
  host.set_mode(10_000 * ms, :on_demand)
  host.state_period(10_002 * ms, 10 * ms)
  expect host.scheduler.is_resting()
  host.request(10_002 * ms)
  expect counts(host.report_at(10_100 * ms)) == (1, 0, 9) and host.wakeups[0] == 10_010 * ms
  expect host.screens() == [(100, 10_020 * ms)] and host.responses() == [18 * ms]
}

test "a statement is taken up at rest, and wakes nothing" {
  var host = at_last_slow_refresh()
  host.set_mode(10_000 * ms, :on_demand)
  host.state_period(10_002 * ms, 10 * ms)
  expect host.period_at(10_010 * ms) == 10 * ms
  expect counts(host.report_at(10_100 * ms)) == (0, 0, 10) and host.wakeups.is_empty()
}

test "a statement mends a slow first guess" {
  var host = Host(100 * ms)
  host.next_refresh = 0
  host.period = 10 * ms
  host.state_period(5 * ms, 10 * ms)
  report = host.report_at(50 * ms)
  expect host.screens() == [(0, 10 * ms), (1, 20 * ms), (2, 30 * ms), (3, 40 * ms), (4, 50 * ms)]
  expect counts(report) == (5, 0, 0) and report.late == 0
}

test "the very first refresh takes up a statement, if it's stamped later, and isn't counted" {
  var host = Host(100 * ms)
  host.set_period(10 * ms)
  (time, first_period) = each((9 * ms, 10 * ms), (10 * ms, 100 * ms))
  host.scheduler.state_period(time, 10 * ms)
  expect host.scheduler.period() == 100 * ms
  expect host.period_at(10 * ms) == first_period and host.period_at(20 * ms) == 10 * ms
  expect counts(host.report_at(50 * ms)) == (4, 0, 0)
}

test "a stated change to a slower rate costs nothing" {
  var host = warmed_up()
  host.next_refresh = 1016 * ms
  host.period = 16 * ms
  host.state_period(1002 * ms, 16 * ms)
  report = host.report_at(1032 * ms)
  expect host.screens() == [(100, 1016 * ms), (101, 1032 * ms)]
    and host.delays() == [10_300 * us, 16 * ms]
  expect host.wakeups[0] == 1_005_700 * us and host.wakeups[3] == 1016 * ms
  expect counts(report) == (2, 0, 0) and report.late == 0
}

test "a frame that's part done keeps its number and progress, and is planned again" {
  var host = warmed_up()
  host.next_refresh = 1007 * ms
  host.period = 5 * ms
  host.state_period(1002 * ms, 5 * ms)
  expect counts(host.report_at(1017 * ms)) == (2, 1, 0)
  expect host.wakeups[..4] == [1_005_700 * us, 1006 * ms, 1009 * ms, 1012 * ms]
  expect host.screens() == [(100, 1012 * ms), (101, 1017 * ms)]
}

test "stating the period with each request keeps a blinking cursor from slowing the rate" {
  var host = resting()
  times = List.filled_by(10, n => 1502 * ms + n * 500 * ms) + [6252 * ms]
  for time in times {
    host.next_refresh = time + 8 * ms
    host.state_period(time, 10 * ms)
    host.request(time)
    expect host.period_at(time) == 10 * ms and host.period_at(time + 8 * ms) == 10 * ms
    expect host.scheduler.is_resting()
  }

  for n, time in times {
    expect host.wakeups[3 * n] == time and host.responses()[n] == 8 * ms
  }

  expect counts(host.scheduler.report) == (11, 0, 0)
}

test "a wrong statement is corrected like any wrong guess" {
  var host = warmed_up()
  host.state_period(1002 * ms, 20 * ms)
  for n in 1..=8 { expect host.period_at(1000 * ms + n * 10 * ms) == 20 * ms }
  expect host.screens()[0] == (100, 1010 * ms) and host.period_at(1090 * ms) == 10 * ms
  _ = host.report_at(1090 * ms)
  expect counts(host.report_at(2090 * ms)) == (100, 0, 0) and host.period_at(2090 * ms) == 10 * ms
}

// Stating the period that's already in force.

test "restating the period costs a steady chain no refresh, however often it's done" {
  var host = warmed_up()
  gap = each(1, 3, 20)
  for n in 0..100 by gap { host.state_period(1002 * ms + n * 10 * ms, 10 * ms) }
  report = host.report_at(2000 * ms)
  expect counts(report) == (100, 0, 0) and report.late == 0
}

test "restating shows a finished frame early, but wakes no task again for the refresh it was told" {
  var host = resting()
  host.next_refresh = 6062 * ms
  host.state_period(6057 * ms, each(10 * ms, 10_010 * us))
  host.request(6057 * ms)
  host.request(6058 * ms)
  host.run_until(6100 * ms)
  expect host.screens() == [(100, 6062 * ms), (101, 6082 * ms)]
  expect host.told[0] == 6070 * ms and host.told[1] / ms == 6082
}

test "a stated new rate lets a task be woken again for the time that it was told" {
  var host = resting()
  host.next_refresh = 6062 * ms
  host.period = 8 * ms
  host.state_period(6057 * ms, 8 * ms)
  host.request(6057 * ms)
  host.request(6058 * ms)
  host.run_until(6100 * ms)
  expect host.screens() == [(100, 6062 * ms), (101, 6070 * ms)]
    and host.told == [6070 * ms, 6070 * ms]
}

test "no task is woken again for the refresh that an unfinished frame is brought forward from" {
  var host = warmed_up()
  host.runs[1] = 23 * ms
  host.set_mode(1950 * ms, :on_demand)
  host.run_until(2010 * ms)
  host.forget()

  // Drawing is quick again, but the frame is planned by its last two runs, and is running at 2020.
  host.runs[1] = 5 * ms
  host.state_period(2_015_800 * us, 10 * ms)
  host.set_mode(2_015_800 * us, :continuous)
  host.run_until(2060 * ms)
  expect host.wakeups[0] == 2_015_800 * us and host.told[..3] == [2040 * ms, 2050 * ms, 2060 * ms]
  expect host.screens().map(screen => screen.1) == [2030 * ms, 2050 * ms, 2060 * ms]
}

test "stating too long a period before every refresh doesn't run the chain far ahead" {
  var host = warmed_up()
  for n in 0..1000 {
    time = 1002 * ms + n * 10 * ms
    host.state_period(time, 20 * ms)
    expect host.told.all(told => told <= time + 5 * 20 * ms)
  }

  for n in 1..host.told.size { expect host.told[n] >= host.told[n - 1] + 20 * ms }
  expect host.frames.size >= 500
  _ = host.report_at(11_080 * ms)
  expect counts(host.report_at(12_080 * ms)) == (100, 0, 0)
}

// On the simulated machine, with random rates and chains.

// The change finds the frame in hand at any stage, and the fit at any age. The first guess may have
// been wrong, and the chain may have been too slow for the old rate.
fn expect_stated_changes_followed(seed: u32) {
  var rng = random.new(seed)
  for _ in 0..20 {
    before = any_period(edit rng)
    after = match rng.below(3) {
      0 => any_period(edit rng)
      1 => rng.between(max(100 * us, before / 2), min(second, 2 * before))
      else => rng.between(before, before + before / 100)
    }

    guess = match rng.below(3) {
      0 => any_period(edit rng)
      1 => rng.between(before, min(second, before + before / 3))
      else => before
    }

    margin = rng.between(1, after / 10)
    work = if rng.below(4) == 0 { after - margin } else { rng.between(3, after - margin) }
    input = rng.between(1, work - 2)
    drawing = rng.between(1, work - input - 1)
    workloads = [input, drawing, work - input - drawing].map(least => Workload { least })
    var machine = Machine(Scheduler(3, guess, margin), Panel { period: before }, workloads)
    age = rng.between(1, 40)
    _ = measure(edit machine, age)

    // What can't be told from the old rate doesn't free the refresh that a slow chain was told.
    fitted = machine.scheduler.period()
    is_old_rate =
      (after - fitted).abs() <= fitted / 512 or (age <= 4 and (after - guess).abs() <= guess / 512)
    limit = if is_old_rate and work > fitted { 2 } else { 1 }

    machine.scheduler.state_period(machine.now, after)
    machine.display.panel.period = rng.between(100 * us, min(second, before + after))
    first = measure(edit machine, 1)
    machine.display.panel.period = after
    expect machine.scheduler.period() == after
    expect first.missed + measure(edit machine, 40).missed <= limit
  }
}

test "a change of rate that's rightly stated costs at most one refresh" (seed: u32) {
  expect_stated_changes_followed(seed)
}

test "a small stated change isn't hidden by the error that a wrong first guess has left" {
  expect_stated_changes_followed(2_388_177_755)
}

test "a stated period is followed just as a new scheduler's first guess is" (seed: u32) {
  var rng = random.new(seed)
  period = rng.between(3 * ms, 30 * ms)
  var machine = machine_for(Panel { period, noise: 200 * us, strays: 50 }, drag, seed)
  stated = if rng.below(2) == 0 { any_period(edit rng) } else { period }
  machine.scheduler.state_period(machine.now, stated)
  var fresh = Scheduler(3, stated)
  for _ in 0..40 {
    machine.run(1, event => if event is :refreshed(refresh, _) {
      _ = fresh.refresh(refresh.reported_at, refresh.stamp)
    })

    expect machine.scheduler.period() == fresh.period()
  }
}

// The chain may be slow or spike, so that its frames often finish before the refresh they were
// told.
test "restating a display's period at any time gets no task woken twice for a true refresh" (
  seed: u32,
) {
  var rng = random.new(seed)
  period = rng.between(4 * ms, 40 * ms)
  workloads = List.filled_by(rng.between(1, 3), _ => Workload {
    least: rng.below(period / 4),
    spread: rng.below(period / 2),
    spike: rng.below(4 * period),
    spikes: rng.below(600),
  })

  panel = Panel { period, noise: rng.below(2) * period / 200 }
  var machine = Machine(Scheduler(workloads.size, period), panel, workloads, seed)
  machine.scheduler.set_mode(0, if rng.below(2) == 0 { :continuous } else { :on_demand })
  _ = request_at_random(edit machine, edit rng, 200)
  var events = List<Event>()
  for _ in 0..100 {
    machine.scheduler.state_period(machine.now, period)
    events.append(record(edit machine, rng.between(1, 1 << rng.below(5))))
  }

  expect repeated_wakeups(events, period) == 0
}
