// Tests that make each call by hand. Those in tests/ let a host or a machine make them.
import ./tests/helpers/host { Host }
import ./tests/helpers/times { us }

// These tests count in microseconds, on a display that refreshes every 10,000.
const period = 10_000 * us

const slow_period = 100_000 * us

// Training ends with this refresh, and the helpers count time from it.
const start = 20 * slow_period

fn at(time: Int) -> Int { start + time * us }

// A scheduler with a margin of 500 that has learned that its tasks take 100, 3000 and 400. Its next
// frame is number 20.
fn trained(step: Period = period) -> Scheduler {
  var host = Host.driving(Scheduler(3, step, margin: 500 * us), [100 * us, 3000 * us, 400 * us])
  host.next_refresh = start - 20 * step
  host.run_until(start)
  host.scheduler
}

fn wake(stage: Stage, frame: Size, refresh: Int) -> Pick {
  :wake(Wakeup { stage, frame, refresh_at: at(refresh) })
}

fn Scheduler.run(edit self, stage: Stage, from: Int, to: Int) {
  expect @pick(at(from)) is :wake(wakeup) and wakeup.stage == stage
  @finish(at(to), stage)
}

fn Scheduler.run_as_planned(edit self) {
  @run(0, 6000, 6100)
  @run(1, 6100, 9100)
  @run(2, 9100, 9500)
}

fn Scheduler.tick(edit self, time: Int) -> Frame? { @refresh(at(time), at(time)) }

test "nothing is woken before the first refresh, and the first frame starts at once" {
  var scheduler = Scheduler(3, period)
  expect scheduler.pick(5) == :background
  expect scheduler.tick(0) is none
  expect scheduler.pick(at(0)) == wake(0, 0, 10_000)
}

test "background work runs until the last safe moment, and is then preempted" {
  var scheduler = trained()
  expect scheduler.pick(at(6000) - 1) == :background_until(at(6000))
  expect scheduler.pick(at(6000)) == wake(0, 20, 10_000)
  expect scheduler.pick(at(6050)) == :keep_running(0)
}

test "a finished frame is shown at its refresh, and the next is planned" {
  var scheduler = trained()
  scheduler.run_as_planned()
  expect scheduler.pick(at(9500)) == :background
  expect scheduler.tick(10_000)
    == Frame { number: 20, input_at: at(6000), shown_at: at(10_000), is_late: false }

  expect scheduler.pick(at(10_000)) == :background_until(at(16_000))
}

test "background work gets the gap when a stage finishes early" {
  var scheduler = trained()
  scheduler.run(0, 6000, 6100)
  scheduler.run(1, 6100, 7000)
  expect scheduler.pick(at(7000)) == :background_until(at(9100))
}

test "a frame that overruns three refreshes leaves no backlog" {
  var scheduler = trained()
  scheduler.run(0, 6000, 6100)
  expect scheduler.pick(at(6100)) == wake(1, 20, 10_000)
  for time in [10_000, 20_000, 30_000] {
    expect scheduler.tick(time) is none and scheduler.pick(at(time)) == :keep_running(1)
  }

  scheduler.finish(at(31_000), 1)
  expect scheduler.pick(at(31_000)) == wake(2, 20, 40_000)
  scheduler.finish(at(31_400), 2)
  expect scheduler.pick(at(31_400)) == :background
  expect scheduler.tick(40_000)
    == Frame { number: 20, input_at: at(6000), shown_at: at(40_000), is_late: true }

  expect scheduler.pick(at(40_000)) == wake(0, 21, 50_000)
}

test "a frame that finishes between a refresh and its report waits for the next" {
  var scheduler = trained()
  scheduler.run(0, 6000, 6100)
  scheduler.run(1, 6100, 9100)
  scheduler.run(2, 9100, each(10_000, 10_001))
  is_in_time = scheduler.clock == at(10_000)
  expect (scheduler.refresh(at(10_050), at(10_000)) is not none) == is_in_time
  expect (scheduler.tick(20_000) is not none) == not is_in_time
}

test "a host that wakes up after the refresh is given a future one" {
  var scheduler = trained()
  expect scheduler.pick(at(each(50_000, 59_999))) == wake(0, 20, 60_000)
}

test "a miss that's stamped a little early isn't aimed at again" {
  var scheduler = trained()
  expect scheduler.tick(9990) is none
  expect scheduler.pick(at(9990)) is :wake(wakeup) and wakeup.refresh_at > at(19_000)
}

test "a repeated or old report changes nothing but the clock" {
  var scheduler = trained()
  expect scheduler.refresh(at(7), at(each(0, 7, -10_000))) is none
  expect scheduler == Scheduler { ..trained(), clock: at(7) }
}

test "a spurious refresh doesn't let a task run twice for the real one" {
  var scheduler = trained()
  scheduler.run_as_planned()
  expect scheduler.tick(9600) is not none
  expect scheduler.tick(10_000) is none
  expect scheduler.pick(at(19_000)) == wake(0, 21, 20_000)
}

test "a frame that's planned after two stray stamps starts at once" {
  var scheduler = trained()
  scheduler.run_as_planned()
  expect scheduler.tick(11_000) is not none
  scheduler.run(0, 16_000, 16_100)
  scheduler.run(1, 16_100, 19_100)
  scheduler.run(2, 19_100, 19_500)
  expect scheduler.tick(21_000) is not none
  expect scheduler.pick(at(21_000)) == wake(0, 22, 30_000)
}

test "a stamp from the far future is taken as now" {
  var scheduler = trained()
  scheduler.run_as_planned()
  expect scheduler.refresh(at(10_000), 1 << 62)?.shown_at == at(10_000)
  expect scheduler.pick(at(10_000)) == :background_until(at(16_000))
}

test "a frame is drawn and shown at the very end of the clock" {
  var scheduler = trained()
  end = 1 << 62
  for stage in 0..3 {
    expect scheduler.pick(end) is :wake(wakeup) and wakeup.refresh_at > end
    scheduler.finish(end, stage)
  }

  expect scheduler.refresh(end, end)?.number == 20
}

test "misuse is refused, and changes nothing" {
  var scheduler = trained()
  expect scheduler.finish(at(10), 0) fails :not_running
  _ = scheduler.pick(at(6000))
  before = copy scheduler
  expect scheduler.finish(at(6100), each(1, 99)) fails :not_running
  expect scheduler.finish(at(5999), 0) fails :clock_went_back
  expect scheduler.pick(at(5999)) fails :clock_went_back
  expect scheduler.tick(5999) fails :clock_went_back
  expect scheduler == before
}

test "the report has the input delay and the misses since it was last taken" {
  var scheduler = trained()
  expect scheduler.take_report().shown == 20
  expect scheduler.report.mean_delay() is none and scheduler.report.worst_delay is none

  scheduler.run(0, 6000, 6100)
  scheduler.run(1, 6100, 9100)
  _ = scheduler.tick(10_000)
  _ = scheduler.tick(20_000)
  scheduler.run(2, 21_000, 21_400)
  _ = scheduler.tick(30_000)
  scheduler.run(0, 30_000, 30_100)
  scheduler.run(1, 30_100, 33_100)
  scheduler.run(2, 33_100, 33_500)
  _ = scheduler.tick(40_000)

  totals = scheduler.report
  expect (totals.shown, totals.missed, totals.late) == (2, 2, 1)
  expect totals.worst_delay == 24_000 * us and totals.mean_delay() == 17_000 * us
}

// The frame in hand when a new rate is taken up.

// A slow display has sped up, and the new rate will be taken up at `time`. Frame 20 was planned
// for 100,000, with its first wakeup at 96,000.
fn before_new_rate_at(time: Int) -> Scheduler {
  var scheduler = trained(slow_period)
  for n in reverse 1..8 { expect scheduler.tick(time - n * 10_000) is none }
  scheduler
}

test "a frame that hasn't begun keeps its wakeups through stray stamps, until a rate is taken up" {
  var scheduler = before_new_rate_at(80_000)
  expect scheduler.pick(at(70_000)) == :background_until(at(96_000))
  expect scheduler.tick(80_000) is none
  expect scheduler.pick(at(80_000)) == :background_until(at(86_000))
  expect scheduler.pick(at(86_000)) == wake(0, 20, 90_000)
  scheduler.finish(at(86_100), 0)
  scheduler.run(1, 86_100, 89_100)
  scheduler.run(2, 89_100, 89_500)
  expect scheduler.tick(90_000)
    == Frame { number: 20, input_at: at(86_000), shown_at: at(90_000), is_late: false }
}

test "a frame that's part done goes on by the new rate, and is late by its first plan" {
  var scheduler = before_new_rate_at(97_000)
  scheduler.run(0, 96_000, 96_100)
  expect scheduler.pick(at(96_100)) is :wake(_)
  is_running = each(true, false)
  if not is_running { scheduler.finish(at(96_900), 1) }
  expect scheduler.tick(97_000) is none
  if is_running {
    expect scheduler.pick(at(97_000)) == :keep_running(1)
    scheduler.finish(at(99_100), 1)
  }

  expect scheduler.pick(at(99_100)) == :background_until(at(106_100))
  expect scheduler.pick(at(106_100)) == wake(2, 20, 107_000)
  scheduler.finish(at(106_500), 2)
  expect scheduler.tick(107_000)
    == Frame { number: 20, input_at: at(96_000), shown_at: at(107_000), is_late: true }
}

test "a finished frame is shown as the rate is taken up, unless it finished after the stamp" {
  var scheduler = before_new_rate_at(103_000)
  scheduler.run(0, 96_000, 96_100)
  scheduler.run(1, 96_100, 99_100)
  is_in_time = each(true, false)
  scheduler.run(2, 99_100, if is_in_time { 103_000 } else { 103_001 })
  var shown = scheduler.refresh(at(103_050), at(103_000))
  if not is_in_time {
    expect shown is none and scheduler.pick(at(103_050)) == :background
    shown = scheduler.tick(113_000)
  }

  time = if is_in_time { 103_000 } else { 113_000 }
  expect shown
    == Frame { number: 20, input_at: at(96_000), shown_at: at(time), is_late: not is_in_time }
  expect scheduler.pick(at(time + 6000)) == wake(0, 21, time + 10_000)
}

// Requests.

test "a frame serves the requests made before it begins, and is timed from the earliest" {
  var scheduler = trained()
  scheduler.request(at(1000))
  scheduler.request(at(6000))
  scheduler.run(0, 6000, 6100)
  scheduler.request(at(6100))
  scheduler.run(1, 6100, 9100)
  scheduler.run(2, 9100, 9500)
  expect scheduler.tick(10_000)?.response_time == 9000 * us

  scheduler.run(0, 16_000, 16_100)
  scheduler.run(1, 16_100, 19_100)
  scheduler.run(2, 19_100, 19_500)
  expect scheduler.tick(20_000)?.response_time == 13_900 * us
}

test "a request from the past is refused, and changes nothing" {
  var scheduler = trained()
  expect scheduler.request(at(0) - 1) fails :clock_went_back
  expect scheduler == trained()
}
