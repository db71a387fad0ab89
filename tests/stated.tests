// Stating the display's period. The tasks take 0.3, 3 and 0.8 ms.
import framesched { Scheduler }
import ./host { Host, counts, ns, resting, warmed_up }

// The display has refreshed every 100 up to 9900. After 10,000 it will refresh every 10.
fn about_to_speed_up() -> Host {
  var host = Host()
  host.scheduler = Scheduler(3, ns(100.0))
  host.period = 100.0
  host.run_until(9900.0)
  host.period = 10.0
  host
}

// It has shown frame 99 at the last slow refresh, and taken the report.
fn speeding_up() -> Host {
  var host = about_to_speed_up()
  _ = host.report_at(10_000.0)
  expect host.screens().last() == (99, 10_000.0)
  host.forget()
  host
}

fn expect_one_miss(edit host: Host) {
  expect host.period_at(10_009.9) == 100.0
  for n in 1..=10 { expect host.period_at(10_000.0 + 10.0 * F64(n)) == 10.0 }
  expect counts(host.report_at(10_100.0)) == (9, 1, 0)
  expect host.wakeups[..3] == [10_010.0, 10_010.3, 10_013.3]
  expect host.screens()[0] == (100, 10_020.0) and not host.frames[0].is_late
  expect host.delays()[..7] == [10.0; 7]
  expect host.wakeups[3 * 7] == 10_085.7 and host.screens()[7] == (107, 10_090.0)
}

test "a stated change to a faster rate costs one refresh" {
  var host = speeding_up()
  host.state_period(10_002.0, 10.0)
  expect_one_miss(edit host)
}

test "a newer statement replaces a waiting one, and one from the past is refused" {
  var host = speeding_up()
  host.state_period(10_001.0, 50.0)
  host.state_period(10_002.0, 10.0)
  before = copy host.scheduler
  expect host.scheduler.state_period(ns(10_001.0), ns(20.0)) fails :clock_went_back
  expect host.scheduler == before
  expect_one_miss(edit host)
}

test "a statement waits through a refresh that's stamped at the time of the call" {
  var host = about_to_speed_up()
  host.run_until(9999.9)
  host.scheduler.state_period(ns(10_000.0), ns(10.0))
  _ = host.report_at(10_000.0)
  host.forget()
  expect_one_miss(edit host)
}

test "it waits through one that's ignored" {
  var host = speeding_up()
  host.state_period(10_000.01, 10.0)
  host.refresh(10_000.04, 10_000.04)
  host.next_refresh = 10_010.0
  expect_one_miss(edit host)
}

test "it waits through an old refresh that's reported late, or is stamped in the future" {
  var host = about_to_speed_up()
  host.next_refresh = 10_010.0
  host.state_period(10_001.0, 10.0)
  (time, stamp) = each((10_002.0, 10_000.0), (10_001.0, 10_005.0))
  host.refresh(time, stamp)
  host.next_refresh = 10_010.0
  expect host.period_at(10_009.9) == 100.0 and host.period_at(10_010.0) == 10.0
}

test "a statement ends no rest, and its refresh can be idle" {
  var host = speeding_up()
  host.set_mode(10_000.0, :on_demand)
  host.state_period(10_002.0, 10.0)
  expect host.scheduler.is_resting()
  host.request(10_002.0)
  expect counts(host.report_at(10_100.0)) == (1, 0, 9) and host.wakeups[0] == 10_010.0
  expect host.screens() == [(100, 10_020.0)] and host.responses() == [18.0]
}

test "a statement is taken up at rest, and wakes nothing" {
  var host = speeding_up()
  host.set_mode(10_000.0, :on_demand)
  host.state_period(10_002.0, 10.0)
  expect host.period_at(10_010.0) == 10.0
  expect counts(host.report_at(10_100.0)) == (0, 0, 10) and host.wakeups.is_empty()
}

test "a statement mends a slow first guess" {
  var host = Host()
  host.scheduler = Scheduler(3, ns(100.0))
  host.state_period(5.0, 10.0)
  report = host.report_at(50.0)
  expect host.screens() == [(0, 10.0), (1, 20.0), (2, 30.0), (3, 40.0), (4, 50.0)]
  expect counts(report) == (5, 0, 0) and report.late == 0
}

test "the very first refresh takes up a statement, if it's stamped later, and isn't counted" {
  var host = Host()
  host.scheduler = Scheduler(3, ns(100.0))
  (time, first_period) = each((9.0, 10.0), (10.0, 100.0))
  host.scheduler.state_period(ns(time), ns(10.0))
  host.next_refresh = 10.0
  expect host.scheduler.period() == ns(100.0)
  expect host.period_at(10.0) == first_period and host.period_at(20.0) == 10.0
  expect counts(host.report_at(50.0)) == (4, 0, 0)
}

test "a stated change to a slower rate costs nothing" {
  var host = warmed_up()
  host.next_refresh = 1016.0
  host.period = 16.0
  host.state_period(1002.0, 16.0)
  report = host.report_at(1032.0)
  expect host.screens() == [(100, 1016.0), (101, 1032.0)] and host.delays() == [10.3, 16.0]
  expect host.wakeups[0] == 1005.7 and host.wakeups[3] == 1016.0
  expect counts(report) == (2, 0, 0) and report.late == 0
}

test "a frame that's part done keeps its number and progress, and is planned again" {
  var host = warmed_up()
  host.next_refresh = 1007.0
  host.period = 5.0
  host.state_period(1002.0, 5.0)
  expect counts(host.report_at(1017.0)) == (2, 1, 0)
  expect host.wakeups[..4] == [1005.7, 1006.0, 1009.0, 1012.0]
  expect host.screens() == [(100, 1012.0), (101, 1017.0)]
}

test "stating the period with each request keeps a blinking cursor from slowing the rate" {
  var host = resting()
  times = List.filled_by(10, n => 1502.0 + 500.0 * F64(n)) + [6252.0]
  for time in times {
    host.next_refresh = time + 8.0
    host.state_period(time, 10.0)
    host.request(time)
    expect host.period_at(time) == 10.0 and host.period_at(time + 8.0) == 10.0
    expect host.scheduler.is_resting()
  }

  for n, time in times {
    expect host.wakeups[3 * n] == time and host.responses()[n] == 8.0
  }

  expect counts(host.scheduler.report) == (11, 0, 0)
}

test "a wrong statement is corrected like any wrong guess" {
  var host = warmed_up()
  host.state_period(1002.0, 20.0)
  for n in 1..=8 { expect host.period_at(1000.0 + 10.0 * F64(n)) == 20.0 }
  expect host.screens()[0] == (100, 1010.0) and host.period_at(1090.0) == 10.0
  _ = host.report_at(1090.0)
  expect counts(host.report_at(2090.0)) == (100, 0, 0) and host.period_at(2090.0) == 10.0
}

// Stating the period that's already in force.

test "restating the period costs a steady chain no refresh, however often it's done" {
  var host = warmed_up()
  gap = each(1, 3, 20)
  for n in 0..100 by gap { host.state_period(1002.0 + 10.0 * F64(n), 10.0) }
  report = host.report_at(2000.0)
  expect counts(report) == (100, 0, 0) and report.late == 0
}

test "a finished frame is shown early, but no task is woken again for the refresh it was told" {
  var host = resting()
  host.next_refresh = 6062.0
  host.state_period(6057.0, each(10.0, 10.01))
  host.request(6057.0)
  host.request(6058.0)
  host.run_until(6100.0)
  expect host.screens() == [(100, 6062.0), (101, 6082.0)]
  expect host.told[0] == 6070.0 and host.told[1].floor() == 6082.0
}

test "a new rate does free the refresh that was told" {
  var host = resting()
  host.next_refresh = 6062.0
  host.period = 8.0
  host.state_period(6057.0, 8.0)
  host.request(6057.0)
  host.request(6058.0)
  host.run_until(6100.0)
  expect host.screens() == [(100, 6062.0), (101, 6070.0)] and host.told == [6070.0, 6070.0]
}

test "no task is woken again for the refresh that an unfinished frame is brought forward from" {
  var host = warmed_up()
  host.runs[1] = 23.0
  host.set_mode(1950.0, :on_demand)
  host.run_until(2010.0)
  host.forget()

  // Drawing is quick again, but the frame is planned by its last two runs, and is running at 2020.
  host.runs[1] = 5.0
  host.state_period(2015.8, 10.0)
  host.set_mode(2015.8, :continuous)
  host.run_until(2060.0)
  expect host.wakeups[0] == 2015.8 and host.told[..3] == [2040.0, 2050.0, 2060.0]
  expect host.screens().map(screen => screen.1) == [2030.0, 2050.0, 2060.0]
}

test "stating too long a period before every refresh doesn't run the chain far ahead" {
  var host = warmed_up()
  for n in 0..1000 {
    time = 1002.0 + 10.0 * F64(n)
    host.state_period(time, 20.0)
    expect host.told.all(told => told <= time + 5.0 * 20.0)
  }

  for n in 1..host.told.size { expect host.told[n] >= host.told[n - 1] + 20.0 }
  expect host.frames.size >= 500
  _ = host.report_at(11_080.0)
  expect counts(host.report_at(12_080.0)) == (100, 0, 0)
}
