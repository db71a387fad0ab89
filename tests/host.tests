// A host for tests that asks what to run after every call, and obeys at once. Its times are in ms.
import framesched { Frame, Mode, Report, Scheduler, Stage }

pub fn ns(ms: F64) -> Int { (ms * 1e6).round().to_int() else panic("a test's time fits") }
pub fn in_ms(time: Int?) -> F64? { time.map(whole => F64(whole) / 1e6) }

pub type Host {
  pub scheduler: Scheduler = Scheduler(3, 10_000_000),
  pub runs: List<F64> = [0.3, 3.0, 0.8],

  // The display's stamps are exact, and are reported at once.
  pub next_refresh: F64 = 0.0,
  pub period: F64 = 10.0,

  pub readonly wakeups: List<F64> = [],
  pub readonly told: List<F64> = [],  // The refresh that each wakeup of the first task was for.
  pub readonly frames: List<Frame> = [],
  running: Stage? = none,
  next_call: Int? = none,  // When the running task ends, or the timer fires.
}

pub fn Host.new() -> Host { Host {} }

// It has drawn continuously, shown frame 99 at 1000 and taken the report.
pub fn warmed_up() -> Host {
  var host = Host {}
  _ = host.report_at(1000.0)
  expect host.screens().last() == (99, 1000.0)
  host.forget()
  host
}

// The same, and it has then switched to on demand.
pub fn resting() -> Host {
  var host = warmed_up()
  host.set_mode(1000.0, :on_demand)
  host
}

pub fn Host.request(edit self, time: F64) {
  @run_until(time)
  @scheduler.request(ns(time))
  @obey(ns(time))
}

pub fn Host.set_mode(edit self, time: F64, mode: Mode) {
  @run_until(time)
  @scheduler.set_mode(ns(time), mode)
  @obey(ns(time))
}

pub fn Host.state_period(edit self, time: F64, period: F64) {
  @run_until(time)
  @scheduler.state_period(ns(time), ns(period))
  @obey(ns(time))
}

// Reports the display's next refresh at another time, or with another stamp.
pub fn Host.refresh(edit self, time: F64, stamp: F64) {
  @work_until(ns(time))
  if @scheduler.refresh(ns(time), ns(stamp)) is some(frame) { @frames.push(frame) }
  @next_refresh += @period
  @obey(ns(time))
}

pub fn Host.run_until(edit self, time: F64) {
  while @next_refresh <= time { @refresh(@next_refresh, @next_refresh) }
  @work_until(ns(time))
}

pub fn Host.period_at(edit self, time: F64) -> F64 {
  @run_until(time)
  F64(@scheduler.period()) / 1e6
}

// Forgets the wakeups and frames so far.
pub fn Host.forget(edit self) {
  @wakeups.clear()
  @told.clear()
  @frames.clear()
}

pub fn Host.is_resting_at(edit self, time: F64) -> Bool {
  @run_until(time)
  @scheduler.is_resting()
}

pub fn Host.report_at(edit self, time: F64) -> Report {
  @run_until(time)
  @scheduler.take_report()
}

// The report's shown, missed and idle refreshes.
pub fn counts(report: Report) -> (Int, Int, Int) { (report.shown, report.missed, report.idle) }

// Each frame's number, and when it was shown.
pub fn Host.screens(self) -> List<(Int, F64)> {
  @frames.map(frame => (Int(frame.number), F64(frame.shown_at) / 1e6))
}

pub fn Host.delays(self) -> List<F64> {
  @frames.map(frame => F64(frame.shown_at - frame.input_at) / 1e6)
}

pub fn Host.responses(self) -> List<F64?> { @frames.map(frame => in_ms(frame.response_time)) }

pub fn Host.work_until(edit self, time: Int) {
  while @next_call is some(now) and now <= time {
    if @running.take() is some(stage) { @scheduler.finish(now, stage) }
    @obey(now)
  }
}

fn Host.obey(edit self, now: Int) {
  answer = @scheduler.pick(now)
  expect answer is :background or not @scheduler.is_resting()
  match answer {
    :wake(wakeup) => {
      @wakeups.push(F64(now) / 1e6)
      if wakeup.stage == 0 { @told.push(F64(wakeup.refresh_at) / 1e6) }
      @running = wakeup.stage
      @next_call = now + ns(@runs[wakeup.stage])
    }
    :keep_running(_) => {}
    :background_until(due) => @next_call = due
    :background => @next_call = none
  }
}
