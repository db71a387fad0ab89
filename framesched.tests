// These tests count in microseconds, on a display that refreshes every 10,000.
const us = 1000
const period = 10_000 * us

// The warm-up ends with this refresh, and the helpers count time from it.
const start = 20 * period

fn at(time: Int) -> Int { start + time * us }

// A scheduler with a margin of 500 that has learned that its tasks take 100, 3000 and 400. Its next
// frame is number 20.
fn warmed_up() -> Scheduler {
  var scheduler = Scheduler(3, period, margin: 500 * us)
  _ = scheduler.refresh(0, 0)
  for n in 1..=20 {
    var now = (n - 1) * period
    for stage, run in [100, 3000, 400] {
      if scheduler.pick(now) is :background_until(due) { now = due }
      _ = scheduler.pick(now)
      now += run * us
      scheduler.finish(now, stage)
    }

    _ = scheduler.refresh(n * period, n * period)
  }

  scheduler
}

fn wake(stage: Stage, frame: Size, refresh: Int) -> Pick {
  :wake(Wakeup { stage, frame, refresh_at: at(refresh) })
}

fn Scheduler.run(edit self, stage: Stage, from: Int, to: Int) {
  expect @pick(at(from)) is :wake(wakeup) and wakeup.stage == stage
  @finish(at(to), stage)
}

fn Scheduler.run_as_planned(edit self) {
  @run(0, 6000, 6100)
  @run(1, 6100, 9100)
  @run(2, 9100, 9500)
}

fn Scheduler.tick(edit self, time: Int) -> Frame? { @refresh(at(time), at(time)) }

test "nothing is woken before the first refresh, and the first frame starts at once" {
  var scheduler = Scheduler(3, period)
  expect scheduler.pick(5) == :background
  expect scheduler.tick(0) is none
  expect scheduler.pick(at(0)) == wake(0, 0, 10_000)
}

test "background work runs until the last safe moment, and is then preempted" {
  var scheduler = warmed_up()
  expect scheduler.pick(at(6000) - 1) == :background_until(at(6000))
  expect scheduler.pick(at(6000)) == wake(0, 20, 10_000)
  expect scheduler.pick(at(6050)) == :keep_running(0)
}

test "a finished frame is shown at its refresh, and the next is planned" {
  var scheduler = warmed_up()
  scheduler.run_as_planned()
  expect scheduler.pick(at(9500)) == :background
  expect scheduler.tick(10_000)
    == Frame { number: 20, input_at: at(6000), shown_at: at(10_000), is_late: false }

  expect scheduler.pick(at(10_000)) == :background_until(at(16_000))
}

test "background work gets the gap when a stage finishes early" {
  var scheduler = warmed_up()
  scheduler.run(0, 6000, 6100)
  scheduler.run(1, 6100, 7000)
  expect scheduler.pick(at(7000)) == :background_until(at(9100))
}

test "a frame that overruns three refreshes leaves no backlog" {
  var scheduler = warmed_up()
  scheduler.run(0, 6000, 6100)
  expect scheduler.pick(at(6100)) == wake(1, 20, 10_000)
  for time in [10_000, 20_000, 30_000] {
    expect scheduler.tick(time) is none and scheduler.pick(at(time)) == :keep_running(1)
  }

  scheduler.finish(at(31_000), 1)
  expect scheduler.pick(at(31_000)) == wake(2, 20, 40_000)
  scheduler.finish(at(31_400), 2)
  expect scheduler.pick(at(31_400)) == :background
  expect scheduler.tick(40_000)
    == Frame { number: 20, input_at: at(6000), shown_at: at(40_000), is_late: true }

  expect scheduler.pick(at(40_000)) == wake(0, 21, 50_000)
}

test "a frame that finishes between a refresh and its report waits for the next" {
  var scheduler = warmed_up()
  scheduler.run(0, 6000, 6100)
  scheduler.run(1, 6100, 9100)
  scheduler.run(2, 9100, each(10_000, 10_001))
  is_in_time = scheduler.clock == at(10_000)
  expect (scheduler.refresh(at(10_050), at(10_000)) is not none) == is_in_time
  expect (scheduler.tick(20_000) is not none) == not is_in_time
}

test "a host that wakes up after the refresh is given a future one" {
  var scheduler = warmed_up()
  expect scheduler.pick(at(each(50_000, 59_999))) == wake(0, 20, 60_000)
}

test "a miss that's stamped a little early isn't aimed at again" {
  var scheduler = warmed_up()
  expect scheduler.tick(9990) is none
  expect scheduler.pick(at(9990)) is :wake(wakeup) and wakeup.refresh_at > at(19_000)
}

test "a repeated or old report changes nothing but the clock" {
  var scheduler = warmed_up()
  expect scheduler.refresh(at(7), at(each(0, 7, -10_000))) is none
  expect scheduler == Scheduler { ..warmed_up(), clock: at(7) }
}

test "a spurious refresh doesn't let a task run twice for the real one" {
  var scheduler = warmed_up()
  scheduler.run_as_planned()
  expect scheduler.tick(9600) is not none
  expect scheduler.tick(10_000) is none
  expect scheduler.pick(at(19_000)) == wake(0, 21, 20_000)
}

test "a stamp from the far future is taken as now" {
  var scheduler = warmed_up()
  scheduler.run_as_planned()
  expect scheduler.refresh(at(10_000), 1 << 62)?.shown_at == at(10_000)
  expect scheduler.pick(at(10_000)) == :background_until(at(16_000))
}

test "it works at the very end of the clock" {
  var scheduler = warmed_up()
  end = 1 << 62
  for stage in 0..3 {
    expect scheduler.pick(end) is :wake(wakeup) and wakeup.refresh_at > end
    scheduler.finish(end, stage)
  }

  expect scheduler.refresh(end, end)?.number == 20
}

test "misuse is refused, and changes nothing" {
  var scheduler = warmed_up()
  expect scheduler.finish(at(10), 0) fails :not_running
  _ = scheduler.pick(at(6000))
  before = copy scheduler
  expect scheduler.finish(at(6100), each(1, 99)) fails :not_running
  expect scheduler.finish(at(5999), 0) fails :clock_went_back
  expect scheduler.pick(at(5999)) fails :clock_went_back
  expect scheduler.tick(5999) fails :clock_went_back
  expect scheduler == before
}

test "the report has the input delay and the misses since it was last taken" {
  var scheduler = warmed_up()
  expect scheduler.take_report().shown == 20
  expect scheduler.report.mean_delay() is none and scheduler.report.worst_delay is none

  scheduler.run(0, 6000, 6100)
  scheduler.run(1, 6100, 9100)
  _ = scheduler.tick(10_000)
  _ = scheduler.tick(20_000)
  scheduler.run(2, 21_000, 21_400)
  _ = scheduler.tick(30_000)
  scheduler.run(0, 30_000, 30_100)
  scheduler.run(1, 30_100, 33_100)
  scheduler.run(2, 33_100, 33_500)
  _ = scheduler.tick(40_000)

  totals = scheduler.report
  expect (totals.shown, totals.missed, totals.late) == (2, 2, 1)
  expect totals.worst_delay == 24_000 * us and totals.mean_delay() == 17_000 * us
}
