// The rules of stating the period, for a host that makes any calls at any times.
part of proved

// The host keeps its own record of its last statement, and of the latest refresh that any task has
// been told at this rate.
pub fn takes_up_each_statement(
  stages: Size,
  period: Period,
  margin: Span,
  calls: [Call],
) -> ProofOnly<Bool> {
  require stages >= 1

  claim result

  var scheduler = Scheduler(stages, period, margin), last_refresh: Time? = none
  var waiting: (Time, Period)? = none, has_stated = false, told = 0
  spec var is_kept = true
  for call in calls {
    invariant scheduler.has_started() == (last_refresh is not none)
    invariant if last_refresh is some(time) { scheduler.rhythm.last_stamp == time }
    invariant scheduler.waiting_statement() == waiting and scheduler.furthest_told == told

    // Without a statement no task was told a time past the frame's aim, so that holds nothing back.
    invariant has_stated or (waiting is none and scheduler.keeps_up_with_what_was_told())

    match call {
      :pick(now) => {
        :wake(wakeup) = (scheduler.pick(now) catch _ { continue }) else continue
        told = max(told, wakeup.refresh_at)
      }
      :finish(now, stage) => scheduler.finish(now, stage) catch _ { continue }
      :request(now) => scheduler.request(now) catch _ { continue }
      :set_mode(now, mode) => scheduler.set_mode(now, mode) catch _ { continue }
      :state_period(now, stated) => {
        scheduler.state_period(now, stated) catch _ { continue }
        waiting = (now, stated)
        has_stated = true
      }
      :take_report => _ = scheduler.take_report()
      :refresh(now, stamp) => {
        spec finished_at = scheduler.finished_at()
        answer = scheduler.refresh(now, stamp) catch _ { continue }
        time = min(stamp, now)
        if last_refresh is some(last) and time - last < 50_000 { continue }
        last_refresh = time
        if scheduler.has_new_rate() { told = 0 }
        (stated_at, stated) = waiting else continue
        if time <= stated_at { continue }
        waiting = none

        // The rhythm is a new scheduler's, and a finished frame is shown unless it's far ahead.
        spec is_finished = finished_at is some(end) and end <= time
        spec is_kept = is_kept
          and scheduler.period() == stated
          and scheduler.rhythm.starts_from(time, stated)
          and if is_finished and told <= time + 4 * stated { answer is not none }
      }
    }
  }

  proof_only(is_kept)
}
