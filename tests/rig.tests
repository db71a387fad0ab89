// The tests' host, on a display whose every stamp a test can choose. Its times are in nanoseconds.
import framesched { Period, Report, Scheduler, Span }
import ./host { Host }

pub const us = 1000
pub const ms = 1000 * us
pub const second = 1000 * ms

// `time` is the true time of the last refresh.
pub type Rig { host: Host, pub time: Int = 0 }

// Its three tasks take `work` in all. The first takes 0.3 ms and the last 0.8 ms.
pub fn Rig.new(guess: Period, work: Span = 4100 * us, margin: Span = 200 * us) -> Rig {
  var host = Host()
  host.scheduler = Scheduler(3, guess, margin)
  host.runs[1] = to_ms(work - 1100 * us)
  Rig { host }
}

pub fn Rig.report(edit self, now: Int, stamp: Int) { @host.refresh(to_ms(now), to_ms(stamp)) }

// Gives refreshes whose stamps are exact, or are rounded down to a multiple of `tick`. Returns the
// report on just those.
pub fn Rig.run(edit self, period: Int, refreshes: Int, tick: Int = 1) -> Report {
  _ = @take_report()
  for _ in 0..refreshes {
    @time += period
    @report(@time, @time / tick * tick)
  }

  @take_report()
}

pub fn Rig.state_period(edit self, period: Period, wait: Span = ms) {
  @host.work_until(@time + wait)
  @host.scheduler.state_period(@time + wait, period)
}

pub fn Rig.take_report(edit self) -> Report { @host.scheduler.take_report() }
pub fn Rig.period(self) -> Period { @host.scheduler.period() }

fn to_ms(time: Int) -> F64 { F64(time) / 1e6 }
