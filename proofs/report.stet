// What the report holds, for a host that makes any calls at any times.
part of proved

// The host keeps its own record of each frame and each refresh without one since it last took the
// report. `misses_only_what_was_wanted` says which of those are missed, and which idle.
pub fn reports_what_happened(
  stages: Size,
  period: Period,
  margin: Span,
  calls: [Call],
) -> ProofOnly<Bool> {
  require stages >= 1

  claim result

  var scheduler = Scheduler(stages, period, margin)
  var last_refresh: Time? = none, input_at = 0, delays = List<Int>(), repeats = 0, late = 0
  spec var is_kept = true
  spec var first_plan = 0
  for call in calls {
    // After each call, the report agrees with the host's own record.
    invariant is_kept and sums_up(scheduler.report, delays, repeats, late)
    invariant scheduler.has_started() == (last_refresh is not none)
    invariant if last_refresh is some(time) {
      scheduler.rhythm.last_stamp == time
        and (not scheduler.has_frame() or scheduler.first_aim == first_plan)
    }

    invariant if scheduler.stages_woken() > 0 { scheduler.input_at == input_at }

    match call {
      :pick(now) => {
        answer = scheduler.pick(now) catch _ { continue }
        if answer is :wake(wakeup) and wakeup.stage == 0 { input_at = now }
      }
      :finish(now, stage) => scheduler.finish(now, stage) catch _ { continue }
      :request(now) => {
        was_resting = scheduler.is_resting()
        scheduler.request(now) catch _ { continue }
        spec first_plan = if was_resting { scheduler.aim } else { first_plan }
      }
      :set_mode(now, mode) => {
        ends_rest = scheduler.is_resting() and mode is :continuous
        scheduler.set_mode(now, mode) catch _ { continue }
        spec first_plan = if ends_rest { scheduler.aim } else { first_plan }
      }
      :state_period(now, stated) => scheduler.state_period(now, stated) catch _ { continue }
      :take_report => {
        report = scheduler.take_report()
        spec is_kept = is_kept and sums_up(report, delays, repeats, late)
        delays.clear()
        repeats = 0
        late = 0
      }
      :refresh(now, stamp) => {
        answer = scheduler.refresh(now, stamp) catch _ { continue }
        time = min(stamp, now)
        if answer is some(frame) {
          // Input is read when the first task is woken. A frame is late if it's shown at a later
          // refresh than the one that it was aimed at when it started.
          spec is_kept = is_kept
            and frame.input_at == input_at
            and frame.shown_at == time
            and frame.is_late == (time - first_plan > scheduler.period() / 2)
          spec first_plan = scheduler.aim
          delays.push(time - input_at)
          late += Int(frame.is_late)
        } else if last_refresh is some(last) {
          if time - last < 50_000 { continue }
          repeats += 1
        } else {
          spec first_plan = scheduler.aim
        }

        last_refresh = time
      }
    }
  }

  proof_only(is_kept and sums_up(scheduler.report, delays, repeats, late))
}

// `mean_delay` has its own claim, that it's the sum over the count.
spec fn sums_up(report: Report, delays: [Int], repeats: Int, late: Int) -> Bool {
  report.shown == delays.size
    and report.missed + report.idle == repeats
    and report.late == late
    and report.sum_of_delays() == delays.sum()
    and if report.worst_delay is some(worst) {
      delays.has(worst) and every delay in delays { delay <= worst }
    } else {
      delays.is_empty()
    }
}

// The host keeps the response time of each frame since it last took the report.
pub fn reports_the_responses(
  stages: Size,
  period: Period,
  margin: Span,
  calls: [Call],
) -> ProofOnly<Bool> {
  require stages >= 1

  claim result

  var scheduler = Scheduler(stages, period, margin), responses = List<Int>()
  for call in calls {
    // After each call, the report agrees with the host's own record.
    invariant sums_up_responses(scheduler.report, responses)

    match call {
      :pick(now) => _ = scheduler.pick(now) catch _ { continue }
      :finish(now, stage) => scheduler.finish(now, stage) catch _ { continue }
      :request(now) => scheduler.request(now) catch _ { continue }
      :set_mode(now, mode) => scheduler.set_mode(now, mode) catch _ { continue }
      :state_period(now, stated) => scheduler.state_period(now, stated) catch _ { continue }
      :take_report => {
        _ = scheduler.take_report()
        responses.clear()
      }
      :refresh(now, stamp) => {
        frame = (scheduler.refresh(now, stamp) catch _ { continue }) else continue
        if frame.response_time is some(span) { responses.push(span) }
      }
    }
  }

  proof_only(sums_up_responses(scheduler.report, responses))
}

// `mean_response` has its own claim, that it's the sum over the count.
spec fn sums_up_responses(report: Report, responses: [Int]) -> Bool {
  report.count_of_responses() == responses.size
    and report.sum_of_responses() == responses.sum()
    and if report.worst_response is some(worst) {
      responses.has(worst) and every response in responses { response <= worst }
    } else {
      responses.is_empty()
    }
}
