// A host for tests that choose each stamp and call themselves. It asks what to run after every
// call, and obeys at once.
import framesched { Frame, Mode, Period, Report, Scheduler, Span, Stage }
import ./times { ms, us }

pub type Host {
  pub scheduler: Scheduler,
  pub runs: List<Int>,  // How long each task takes.

  // Left alone, the display gives exact stamps, which are reported at once.
  pub period: Int,
  pub next_refresh: Int,

  pub readonly wakeups: List<Int> = [],
  pub readonly told: List<Int> = [],  // The refresh that each wakeup of the first task was for.
  pub readonly frames: List<Frame> = [],
  running: Stage? = none,
  next_call: Int? = none,  // When the running task ends, or the timer fires.
}

// Its three tasks take `work` in all, of which the first takes 0.3 ms and the last 0.8 ms. The
// display has the guessed period, and first refreshes after one of those.
pub fn Host.new(guess: Period = 10 * ms, work: Span = 4100 * us, margin: Span = 200 * us) -> Host {
  Host.driving(Scheduler(3, guess, margin), [300 * us, work - 1100 * us, 800 * us])
}

// Takes over any scheduler at `now`. A task that's running starts its run from then.
pub fn Host.driving(take scheduler: Scheduler, runs: [Int], now: Int = 0) -> Host {
  period = scheduler.period()
  var host = Host { scheduler, runs, period, next_refresh: now + period }
  host.obey(now)
  host
}

// Its display has refreshed every 10 ms from time 0. It has drawn continuously, shown frame 99 at
// 1000 ms and taken the report.
pub fn warmed_up() -> Host {
  var host = Host()
  host.next_refresh = 0
  _ = host.report_at(1000 * ms)
  expect host.screens().last() == (99, 1000 * ms)
  host.forget()
  host
}

// The same, and it has then switched to on demand.
pub fn resting() -> Host {
  var host = warmed_up()
  host.set_mode(1000 * ms, :on_demand)
  host
}

// The scheduler's calls.

pub fn Host.request(edit self, now: Int) {
  @run_until(now)
  @scheduler.request(now)
  @obey(now)
}

pub fn Host.set_mode(edit self, now: Int, mode: Mode) {
  @run_until(now)
  @scheduler.set_mode(now, mode)
  @obey(now)
}

pub fn Host.state_period(edit self, now: Int, period: Period) {
  @run_until(now)
  @scheduler.state_period(now, period)
  @obey(now)
}

// Reports the display's next refresh, at any time and with any stamp.
pub fn Host.refresh(edit self, now: Int, stamp: Int) {
  @work_until(now)
  if @scheduler.refresh(now, stamp) is some(frame) { @frames.push(frame) }
  @next_refresh += @period
  @obey(now)
}

pub fn Host.take_report(edit self) -> Report { @scheduler.take_report() }

// The display, and letting time pass.

// The display's next refresh comes this long after its last, and so on.
pub fn Host.set_period(edit self, period: Int) {
  @next_refresh = @last_refresh() + period
  @period = period
}

// Gives refreshes at this period, and returns the report on just those. Their stamps are
// rounded down to a multiple of `tick`.
pub fn Host.run(edit self, period: Int, refreshes: Int, tick: Int = 1) -> Report {
  @set_period(period)
  _ = @take_report()
  for _ in 0..refreshes { @refresh(@next_refresh, @next_refresh / tick * tick) }
  @take_report()
}

// The display's next refresh is never reported.
pub fn Host.lose_refresh(edit self) { @next_refresh += @period }

pub fn Host.run_until(edit self, time: Int) {
  while @next_refresh <= time { @refresh(@next_refresh, @next_refresh) }
  @work_until(time)
}

pub fn Host.period_at(edit self, time: Int) -> Period {
  @run_until(time)
  @scheduler.period()
}

pub fn Host.is_resting_at(edit self, time: Int) -> Bool {
  @run_until(time)
  @scheduler.is_resting()
}

pub fn Host.report_at(edit self, time: Int) -> Report {
  @run_until(time)
  @take_report()
}

// What has happened.

pub fn Host.last_refresh(self) -> Int { @next_refresh - @period }

// Each frame's number, and when it was shown.
pub fn Host.screens(self) -> List<(Int, Int)> {
  @frames.map(frame => (Int(frame.number), Int(frame.shown_at)))
}

pub fn Host.delays(self) -> List<Int> { @frames.map(frame => frame.shown_at - frame.input_at) }
pub fn Host.responses(self) -> List<Span?> { @frames.map(frame => frame.response_time) }

// Forgets the wakeups and frames so far.
pub fn Host.forget(edit self) {
  @wakeups.clear()
  @told.clear()
  @frames.clear()
}

// The report's shown, missed and idle refreshes.
pub fn counts(report: Report) -> (Int, Int, Int) { (report.shown, report.missed, report.idle) }

fn Host.work_until(edit self, time: Int) {
  while @next_call is some(now) and now <= time {
    if @running.take() is some(stage) { @scheduler.finish(now, stage) }
    @obey(now)
  }
}

fn Host.obey(edit self, now: Int) {
  answer = @scheduler.pick(now)
  expect answer is :background or not @scheduler.is_resting()
  match answer {
    :wake(wakeup) => {
      @wakeups.push(now)
      if wakeup.stage == 0 { @told.push(wakeup.refresh_at) }
      @start_task(now, wakeup.stage)
    }
    :keep_running(stage) => if @running is none { @start_task(now, stage) }
    :background_until(due) => @next_call = due
    :background => @next_call = none
  }
}

fn Host.start_task(edit self, now: Int, stage: Stage) {
  @running = stage
  @next_call = now + @runs[stage]
}
