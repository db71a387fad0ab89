// The rules of drawing on demand, for a host that makes any calls at any times.
part of proved

// The host keeps its own record of the mode and of its requests, and returns false if a request is
// lost, or a frame is drawn that wasn't wanted.
pub fn serves_every_request(stages: Size, period: Period, margin: Span, calls: [Call]) -> Bool {
  require stages >= 1

  claim result

  var scheduler = Scheduler(stages, period, margin), mode = Mode.continuous
  var has_refreshed = false, has_begun = false
  var waiting: Time? = none, served: Time? = none  // The earliest request of each kind.
  for call in calls {
    invariant scheduler.follows_demand(mode, waiting)
    invariant scheduler.has_started() == has_refreshed
    invariant (scheduler.stages_woken() > 0) == has_begun
    invariant if has_begun { scheduler.served_request == served }

    // It rests exactly when it's on demand, with no frame begun and no request waiting.
    is_wanted = mode is :continuous or waiting is not none
    if scheduler.is_resting() != (not is_wanted and not has_begun) { return false }

    match call {
      :pick(now) => {
        answer = scheduler.pick(now) catch _ { continue }
        if has_begun {
          if answer is :wake(wakeup) and wakeup.stage == 0 { return false }
        } else if not is_wanted or not has_refreshed {
          // No task is woken, and no timer is asked for.
          if answer != :background { return false }
        } else if answer is :wake(wakeup) and wakeup.stage == 0 {
          has_begun = true
          served = waiting.take()
        } else if answer is not :background_until(_) {
          // A frame that's wanted either begins, or has a timer set for it.
          return false
        }
      }
      :finish(now, stage) => scheduler.finish(now, stage) catch _ { continue }
      :request(now) => {
        scheduler.request(now) catch _ { continue }
        waiting = waiting else now
      }
      :set_mode(now, next) => {
        scheduler.set_mode(now, next) catch _ { continue }
        mode = next
      }
      :state_period(now, stated) => scheduler.state_period(now, stated) catch _ { continue }
      :take_report => _ = scheduler.take_report()
      :refresh(now, stamp) => {
        answer = scheduler.refresh(now, stamp) catch _ { continue }
        has_refreshed = true
        frame = answer else continue
        if not has_begun { return false }
        has_begun = false

        // The response time runs from the earliest request that the frame served.
        if served is some(time) {
          if frame.response_time is not some(span) or span != frame.shown_at - time { return false }
        } else if frame.response_time is not none {
          return false
        }
      }
    }
  }

  true
}

// The host notes when each rest ends, and works out for itself which refreshes are idle. Any other
// that counts and has no new frame must be a miss, so a chain that has never rested has none idle.
pub fn misses_only_what_was_wanted(
  stages: Size,
  period: Period,
  margin: Span,
  calls: [Call],
) -> ProofOnly<Bool> {
  require stages >= 1

  claim result

  var scheduler = Scheduler(stages, period, margin), last_refresh: Time? = none
  var rest_end: Time? = none  // This is none again once a later refresh or a frame has come.
  spec var is_kept = true
  spec var plan = 0  // Where the frame was aimed when it was last planned.
  for call in calls {
    invariant is_kept
    invariant scheduler.has_started() == (last_refresh is not none)
    invariant if last_refresh is some(time) { scheduler.rhythm.last_stamp == time }
    invariant scheduler.has_started() == scheduler.has_frame() or scheduler.is_resting()
    invariant scheduler.rest_ended_at == rest_end
    invariant if scheduler.has_frame() { scheduler.aim_when_planned == plan }

    was_resting = scheduler.is_resting()
    before = scheduler.report
    match call {
      :pick(now) => _ = scheduler.pick(now) catch _ { continue }
      :finish(now, stage) => scheduler.finish(now, stage) catch _ { continue }
      :request(now) => {
        scheduler.request(now) catch _ { continue }
        if was_resting {
          rest_end = now
          spec plan = scheduler.aim
        }
      }
      :set_mode(now, mode) => {
        scheduler.set_mode(now, mode) catch _ { continue }
        if was_resting and mode is :continuous {
          rest_end = now
          spec plan = scheduler.aim
        }
      }
      :state_period(now, stated) => scheduler.state_period(now, stated) catch _ { continue }
      :take_report => _ = scheduler.take_report()
      :refresh(now, stamp) => {
        old_period = scheduler.period()
        spec is_stated = scheduler.period_stated_before(min(stamp, now)) is not none
        answer = scheduler.refresh(now, stamp) catch _ { continue }
        time = min(stamp, now)
        is_first = last_refresh is none
        is_new = last_refresh is some(last) and time - last >= 50_000
        is_empty = is_new and answer is none
        has_new_rate = is_new and scheduler.has_new_rate()

        // A new rate leaves two periods to judge by, and either will do.
        spec is_aimed_past =
          plan - time > scheduler.period() / 2 or (has_new_rate and plan - time > old_period / 2)
        spec is_idle = was_resting or (rest_end is some(end) and (time <= end or is_aimed_past))
        spec is_kept = is_kept
          and scheduler.report.idle == before.idle + Int(is_empty and is_idle)
          and scheduler.report.missed == before.missed + Int(is_empty and not is_idle)

        if not is_first and not is_new { continue }
        last_refresh = time
        spec is_planned = is_first or answer is not none or has_new_rate or is_stated
        spec plan = if is_planned { scheduler.aim } else { plan }

        is_past_rest = rest_end is some(end) and time > end and (is_first or not was_resting)
        if is_past_rest or answer is not none { rest_end = none }
      }
    }
  }

  proof_only(is_kept)
}
