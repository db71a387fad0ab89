// The spec's rules, proved for any series of calls. The package's users can't import this file.
part proofs/on_demand, proofs/stated, proofs/steady

import ./core/history { History, is_budget_for }
import ./core/rhythm { Rhythm, is_subset, shift_in, shifting_keeps_subsets }
import ./framesched { Frame, Mode, Period, Report, Scheduler, Span, Stage, Time }

pub type Call =
  | pick(Time)
  | finish(Time, Stage)
  | refresh(Time, Time)
  | request(Time)
  | set_mode(Time, Mode)
  | state_period(Time, Period)
  | take_report

// What a host can tell from its own calls and their answers.
data Seen {
  // The current frame's stages.
  woken: Int = 0,
  finished: Int = 0,
  finished_at: Int = 0,

  frames: Int = 0,
  shown_at: Int = -1,

  // The refresh that the watched task was last woken for, and half of the period when that frame
  // was shown. Predictions shift a little, so two that are any closer might be of the same refresh.
  woken_for: Int? = none,
  half_period: Int = 0,
}

fn refreshes_counted(scheduler: Scheduler) -> Int {
  scheduler.report.shown + scheduler.report.missed + scheduler.report.idle
}

// Plays a host that makes any calls at any times, and returns false if it sees a rule broken. It
// follows the wakeups of one task, which may be any of them.
pub fn keeps_the_rules(
  stages: Size,
  period: Period,
  margin: Span,
  watched: Stage,
  calls: [Call],
) -> Bool {
  require watched < stages

  claim result

  var scheduler = Scheduler(stages, period, margin), seen = Seen {}
  for call in calls {
    invariant scheduler.stages() == stages and scheduler.frame_number() == seen.frames
    invariant scheduler.stages_woken() == seen.woken
      and scheduler.stages_finished() == seen.finished
    invariant if seen.finished == stages { scheduler.finished_at() == seen.finished_at }
    invariant scheduler.is_after(seen.shown_at)
    invariant if seen.woken_for is some(time) {
      scheduler.latest_told() >= time
        and (seen.woken > watched or scheduler.aims_from(time + seen.half_period + 1))
    }

    match call {
      :pick(now) => {
        answer = scheduler.pick(now) catch _ { continue }

        // Nothing else gets the processor while a task is running.
        if seen.woken > seen.finished and answer != :keep_running(seen.finished) { return false }
        :wake(wakeup) = answer else continue

        // There's no backlog. Only the next stage of the next frame is woken, for a future refresh.
        if wakeup.frame != seen.frames or wakeup.stage != seen.woken { return false }
        if wakeup.stage >= stages or wakeup.refresh_at <= now { return false }
        seen.woken += 1

        // A task is woken at most once for a refresh.
        if wakeup.stage != watched { continue }
        if seen.woken_for is some(time) and wakeup.refresh_at - seen.half_period <= time {
          return false
        }

        seen.woken_for = wakeup.refresh_at
      }
      :finish(now, stage) => {
        scheduler.finish(now, stage) catch _ { continue }
        if stage != seen.finished or stage >= seen.woken { return false }
        seen.finished += 1
        seen.finished_at = now
      }
      :request(now) => scheduler.request(now) catch _ { continue }
      :set_mode(now, mode) => scheduler.set_mode(now, mode) catch _ { continue }
      :state_period(now, stated) => scheduler.state_period(now, stated) catch _ { continue }
      :take_report => _ = scheduler.take_report()
      :refresh(now, stamp) => {
        old_period = scheduler.period()
        answer = scheduler.refresh(now, stamp) catch _ { continue }

        // A time that a task was told under the old rate no longer stands for a refresh. The
        // next function says when a rate may count as new.
        if scheduler.has_new_rate() and scheduler.period() != old_period { seen.woken_for = none }
        frame = answer else continue

        // A frame is never shown before all its stages finish.
        if seen.finished != stages or seen.finished_at > frame.shown_at { return false }
        if frame.shown_at > stamp or frame.shown_at > now { return false }

        // Frames appear in order, and each has input from after the one before was shown.
        if frame.number != seen.frames or frame.shown_at <= seen.shown_at { return false }
        if frame.input_at < seen.shown_at { return false }
        seen = Seen {
          frames: seen.frames + 1,
          shown_at: frame.shown_at,
          woken_for: seen.woken_for,
          half_period: scheduler.period() / 2,
        }
      }
    }
  }

  true
}

// The same host, watching for new rates. Each one lets a task be woken for the same time again, so
// the scheduler mustn't find one in a steady display's noise.
pub fn finds_only_real_rates(
  stages: Size,
  period: Period,
  margin: Span,
  calls: [Call],
) -> ProofOnly<Bool> {
  require stages >= 1

  claim result

  var scheduler = Scheduler(stages, period, margin)
  spec var is_kept = true
  spec var stamps_at_this_rate = 0
  spec var has_found_rate = false  // Since the first guess, or the last statement.
  spec var unexpected: u8 = 0      // A bit for each of the last 8 stamps.
  for call in calls {
    invariant is_kept
    invariant scheduler.display_rhythm().rival_stamps() <= stamps_at_this_rate
    invariant is_subset(scheduler.display_rhythm().recent_surprises(), unexpected)
    invariant scheduler.display_rhythm().stamps_at_rate() <= stamps_at_this_rate
    invariant if has_found_rate {
      scheduler.has_started() and not scheduler.display_rhythm().has_first_fit()
    }

    // A fit that hasn't settled has expected none of its stamps.
    invariant if scheduler.display_rhythm().current_fit().stamps_seen() < 8 {
      latest_run(unexpected) >= scheduler.display_rhythm().stamps_at_rate()
    }

    match call {
      :pick(now) => _ = scheduler.pick(now) catch _ { continue }
      :finish(now, stage) => scheduler.finish(now, stage) catch _ { continue }
      :request(now) => scheduler.request(now) catch _ { continue }
      :set_mode(now, mode) => scheduler.set_mode(now, mode) catch _ { continue }
      :state_period(now, stated) => scheduler.state_period(now, stated) catch _ { continue }
      :take_report => _ = scheduler.take_report()
      :refresh(now, stamp) => {
        spec before = scheduler.display_rhythm()
        spec is_stated = scheduler.period_stated_before(min(stamp, now)) is not none
        counted = refreshes_counted(scheduler)
        _ = scheduler.refresh(now, stamp) catch _ { continue }
        if refreshes_counted(scheduler) == counted { continue }
        spec stamps_at_this_rate += 1
        spec is_unexpected = not before.expects(min(stamp, now))
        proof shifting_keeps_subsets(before.recent_surprises(), unexpected, is_unexpected)
        proof shifting_lengthens_the_run(unexpected)
        spec unexpected = shift_in(unexpected, is_unexpected)
        spec has_found_rate = has_found_rate and not is_stated
        if not scheduler.has_new_rate() { continue }

        // The period has moved by over 0.2%. Unless the host stated it, the old rate has had 8
        // stamps, and half of the last 8 were beyond its noise. A quarter will do after 16 stamps,
        // if the mean error is halved. None is needed if it's cut to under an eighth, by the first
        // rate that's found after a guess, while the fit has at most 16 stamps.
        spec old_fit = before.current_fit()
        spec jitter = scheduler.display_rhythm().current_fit().jitter()
        spec is_much_closer = stamps_at_this_rate >= 16 and 2 * jitter < old_fit.jitter()
        spec was_misled =
          not has_found_rate and old_fit.stamps_seen() <= 16 and 8 * jitter < old_fit.jitter()
        spec has_evidence = stamps_at_this_rate >= 8
          and (was_misled or unexpected.count_ones() >= (if is_much_closer { 2 } else { 4 }))
        spec is_kept = is_kept
          and (is_stated or has_evidence)
          and (scheduler.period() - before.period()).abs() > before.period() / 512
        spec stamps_at_this_rate = 0
        spec has_found_rate = not is_stated
      }
    }
  }

  proof_only(is_kept)
}

// How many of the newest bits are set.
spec fn latest_run(bits: u8) -> Int {
  opaque

  claim result >= 0

  (~bits).trailing_zeros()
}

proof fn shifting_lengthens_the_run(bits: u8) {
  claim latest_run(shift_in(bits, true)) == min(latest_run(bits) + 1, 8)
  claim shift_in(bits, true).count_ones() >= min(latest_run(bits) + 1, 8)
}

// The same host, keeping its own record of each frame and each refresh without one since it last
// took the report. `misses_only_what_was_wanted` says which of those are missed, and which idle.
pub fn reports_what_happened(
  stages: Size,
  period: Period,
  margin: Span,
  calls: [Call],
) -> ProofOnly<Bool> {
  require stages >= 1

  claim result

  var scheduler = Scheduler(stages, period, margin)
  var last_refresh: Time? = none, input_at = 0, delays = List<Int>(), repeats = 0, late = 0
  spec var is_kept = true
  spec var first_plan = 0
  for call in calls {
    // After each call, the report agrees with the host's own record.
    invariant is_kept and sums_up(scheduler.report, delays, repeats, late)
    invariant scheduler.has_started() == (last_refresh is not none)
    invariant if last_refresh is some(time) {
      scheduler.display_rhythm().last_stamp == time
        and (not scheduler.has_frame() or scheduler.first_planned_for() == first_plan)
    }

    invariant if scheduler.stages_woken() > 0 { scheduler.input_read_at() == input_at }

    match call {
      :pick(now) => {
        answer = scheduler.pick(now) catch _ { continue }
        if answer is :wake(wakeup) and wakeup.stage == 0 { input_at = now }
      }
      :finish(now, stage) => scheduler.finish(now, stage) catch _ { continue }
      :request(now) => {
        was_resting = scheduler.is_resting()
        scheduler.request(now) catch _ { continue }
        spec first_plan = if was_resting { scheduler.aimed_at() } else { first_plan }
      }
      :set_mode(now, mode) => {
        ends_rest = scheduler.is_resting() and mode is :continuous
        scheduler.set_mode(now, mode) catch _ { continue }
        spec first_plan = if ends_rest { scheduler.aimed_at() } else { first_plan }
      }
      :state_period(now, stated) => scheduler.state_period(now, stated) catch _ { continue }
      :take_report => {
        report = scheduler.take_report()
        spec is_kept = is_kept and sums_up(report, delays, repeats, late)
        delays.clear()
        repeats = 0
        late = 0
      }
      :refresh(now, stamp) => {
        answer = scheduler.refresh(now, stamp) catch _ { continue }
        time = min(stamp, now)
        if answer is some(frame) {
          // Input is read when the first task is woken. A frame is late if it's shown at a later
          // refresh than the one that it was aimed at when it started.
          spec is_kept = is_kept
            and frame.input_at == input_at
            and frame.shown_at == time
            and frame.is_late == (time - first_plan > scheduler.period() / 2)
          spec first_plan = scheduler.aimed_at()
          delays.push(time - input_at)
          late += Int(frame.is_late)
        } else if last_refresh is some(last) {
          if time - last < 50_000 { continue }
          repeats += 1
        } else {
          spec first_plan = scheduler.aimed_at()
        }

        last_refresh = time
      }
    }
  }

  proof_only(is_kept and sums_up(scheduler.report, delays, repeats, late))
}

// `mean_delay` has its own claim, that it's the sum over the count.
spec fn sums_up(report: Report, delays: [Int], repeats: Int, late: Int) -> Bool {
  report.shown == delays.size
    and report.missed + report.idle == repeats
    and report.late == late
    and report.sum_of_delays() == delays.sum()
    and if report.worst_delay is some(worst) {
      delays.has(worst) and every delay in delays { delay <= worst }
    } else {
      delays.is_empty()
    }
}

// A task's budget after any series of runs, in terms of the runs themselves.
pub fn budget_after(runs: [u32]) -> Int {
  require runs.size >= 16

  spec recent = runs[runs.size - 16..]

  claim is_budget_for(recent, result)

  // There's time for a repeat of any of the last 16 runs.
  claim every run in recent { run <= result }

  // No time is set aside for an older one, or for much more than has been needed.
  claim any run in recent { result <= run + run / 4 }

  // A task that always takes the same time is given just that.
  claim if recent.all(run => run == recent[0]) { result == recent[0] }

  var history = History()
  for count, run in runs {
    invariant history.size() == min(count, 16)
    invariant every age in 0..history.size() { history.run_at(age) == runs[count - 1 - age] }

    history.record(run)
  }

  history.budget
}
