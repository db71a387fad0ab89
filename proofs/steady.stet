// The other proofs only know predicted refreshes. This one is about a display's true ones.
part of proved

// What a host has heard from a steady display, whose true refreshes are `period` apart.
data Steady {
  period: Period,
  last_stamp: Time,
  last_true: Time,       // The last stamp that was a true refresh.
  true_stamps: Int = 1,  // This stops at 8.

  // These have a bit for each of the last 8 stamps.
  strays: u8 = 0,
  breaks: u8 = 0,  // A stray, or a stamp after a stray or a lost one.
}

spec fn Steady.is_true_refresh(self, time: Int) -> Bool {
  (time - @last_true).floor_mod(@period) == 0
}

// Returns false for a stamp that the next proof doesn't cover. It covers exact stamps, and after
// the first 8 of those, up to 3 in any 8 that are over 0.4% of a period out. Stamps may be lost
// too, so long as one in any 8 comes straight after a true one.
fn Steady.hear(edit self, stamp: Time) -> Bool {
  if stamp - @last_stamp < 50_000 { return true }
  @last_stamp = stamp
  phase = (stamp - @last_true).floor_mod(@period)
  @strays = (@strays <<% 1) | u8(phase != 0)
  @breaks = (@breaks <<% 1) | u8(stamp - @last_true != @period)
  if phase == 0 {
    @last_true = stamp
    @true_stamps = min(@true_stamps + 1, 8)
  } else if @true_stamps < 8 or 256 * min(phase, @period - phase) <= @period {
    return false
  }

  @strays.count_ones() <= 3 and @breaks != 0xff
}

// Plays a host that makes any calls at any times, on such a display. It knows the period, and may
// state it at any time, but the stamp that takes that up has to be exact, and the count of 8 starts
// again. The first refresh is at `start`. There's no exception here for a new rate, since none may
// be found.
pub fn wakes_once_for_a_true_refresh(
  stages: Size,
  period: Period,
  margin: Span,
  watched: Stage,
  start: Time,
  calls: [Call],
) -> Bool {
  require watched < stages

  claim result

  var scheduler = Scheduler(stages, period, margin), woken_for: Int? = none, stated_at: Time? = none
  var display = Steady { period, last_stamp: start, last_true: start }
  _ = scheduler.refresh(start, start) catch _ { return false }
  for call in calls {
    invariant display.period == period and is_locked(scheduler, display)
    invariant if scheduler.has_frame() { display.is_true_refresh(scheduler.aim) }
    invariant if woken_for is some(time) {
      scheduler.furthest_told >= time
        and (scheduler.stages_woken() > watched or scheduler.aims_from(time + 1))
    }

    invariant scheduler.waiting_statement()
      == if stated_at is some(time) { (time, period) } else { none }

    match call {
      :pick(now) => {
        :wake(wakeup) = (scheduler.pick(now) catch _ { continue }) else continue
        if (wakeup.refresh_at - display.last_true).floor_mod(period) != 0 { return false }
        if wakeup.stage != watched { continue }
        if woken_for is some(time) and wakeup.refresh_at <= time { return false }
        woken_for = wakeup.refresh_at
      }
      :finish(now, stage) => scheduler.finish(now, stage) catch _ { continue }
      :request(now) => {
        scheduler.request(now) catch _ { continue }
        proof predicts_true_refreshes(scheduler, display)
      }
      :set_mode(now, mode) => {
        scheduler.set_mode(now, mode) catch _ { continue }
        proof predicts_true_refreshes(scheduler, display)
      }
      :state_period(now, stated) => {
        scheduler.state_period(now, stated) catch _ { continue }
        if stated != period { return true }
        stated_at = now
      }
      :take_report => _ = scheduler.take_report()
      :refresh(now, stamp) => {
        spec old_aim = scheduler.aim
        spec rhythm = scheduler.rhythm
        _ = scheduler.refresh(now, stamp) catch _ { continue }
        spec before = display
        at = min(stamp, now)
        if stated_at is some(time) and at > time and at - display.last_stamp >= 50_000 {
          if (at - display.last_true).floor_mod(period) != 0 { return true }
          display = Steady { period, last_stamp: at, last_true: at }
          stated_at = none
          proof restarts_locked(rhythm, scheduler.rhythm, before, display)
        } else {
          if not display.hear(at) { return true }

          // The fit is still exact, and remembers no odd stamp that the display didn't give.
          proof stays_locked(rhythm, scheduler.rhythm, before, display, at)
        }

        proof predicts_true_refreshes(scheduler, display)
        proof has_the_same_refreshes(before, display, old_aim)
        if scheduler.has_new_rate() or scheduler.period() != period { return false }
      }
    }
  }

  true
}

proof fn predicts_true_refreshes(scheduler: Scheduler, display: Steady) {
  require is_locked(scheduler, display)

  claim every time: Int { display.is_true_refresh(scheduler.rhythm.first_after(time)) }
}

// Stating the display's own period is no new rate, and leaves the rhythm locked to it.
proof fn restarts_locked(old_rhythm: Rhythm, rhythm: Rhythm, before: Steady, after: Steady) {
  require is_rhythm_locked(old_rhythm, before)
  require rhythm.restarts(old_rhythm, after.last_true, before.period)
  require after
    == Steady { period: before.period, last_stamp: after.last_true, last_true: after.last_true }

  claim is_rhythm_locked(rhythm, after)
}

// One stamp that `hear` accepts keeps the rhythm locked to the display.
proof fn stays_locked(
  old_rhythm: Rhythm,
  rhythm: Rhythm,
  before: Steady,
  after: Steady,
  stamp: Time,
) {
  require is_rhythm_locked(old_rhythm, before), after.has_heard(before, stamp)
  require if stamp - before.last_stamp < 50_000 {
    rhythm == old_rhythm
  } else {
    rhythm.last_stamp == stamp
      and rhythm.guessed_period() == old_rhythm.guessed_period()
      and rhythm.keeps_exact(old_rhythm, stamp)
  }

  claim is_rhythm_locked(rhythm, after)

  if stamp - before.last_stamp >= 50_000 {
    elapsed = stamp - before.last_true
    is_stray = elapsed.floor_mod(before.period) != 0
    is_break = elapsed != before.period
    shifting_keeps_subsets(old_rhythm.recent.strays, before.strays, is_stray)
    shifting_keeps_subsets(old_rhythm.recent.surprises, before.breaks, is_break)
  }
}

spec fn Steady.has_heard(self, before: Steady, stamp: Time) -> Bool {
  var display = before
  display.hear(stamp) and display == self
}

proof fn has_the_same_refreshes(before: Steady, after: Steady, time: Int) {
  require after.period == before.period, before.is_true_refresh(after.last_true)

  claim if before.is_true_refresh(time) { after.is_true_refresh(time) }
}

spec fn is_locked(scheduler: Scheduler, display: Steady) -> Bool {
  scheduler.has_started() and is_rhythm_locked(scheduler.rhythm, display)
}

spec fn is_rhythm_locked(rhythm: Rhythm, display: Steady) -> Bool {
  fit = rhythm.current_fit()
  not rhythm.has_new_rate
    and fit.is_exact()
    and fit.period() == display.period
    and rhythm.guessed_period() == display.period
    and fit.exact_stamp() == display.last_true
    and display.last_true <= display.last_stamp
    and rhythm.last_stamp == display.last_stamp
    and min(fit.stamps_seen(), 8) == display.true_stamps
    and is_subset(rhythm.recent.strays, display.strays)
    and is_subset(rhythm.recent.surprises, display.breaks)
}
