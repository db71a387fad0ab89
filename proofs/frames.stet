// The spec's rules on frames and wakeups, for a host that makes any calls at any times.
part of proved

// What a host can tell from its own calls and their answers.
data Seen {
  // The current frame's stages.
  woken: Int = 0,
  finished: Int = 0,
  finished_at: Int = 0,

  frames: Int = 0,
  shown_at: Int = -1,

  // The refresh that the watched task was last woken for, and half of the period when that frame
  // was shown. Predictions shift a little, so two that are any closer might be of the same refresh.
  woken_for: Int? = none,
  half_period: Int = 0,
}

// Plays a host that makes any calls at any times, and returns false if it sees a rule broken. It
// follows the wakeups of one task, which may be any of them.
pub fn keeps_the_rules(
  stages: Size,
  period: Period,
  margin: Span,
  watched: Stage,
  calls: [Call],
) -> Bool {
  require watched < stages

  claim result

  var scheduler = Scheduler(stages, period, margin), seen = Seen {}
  for call in calls {
    invariant scheduler.stages() == stages and scheduler.frame == seen.frames
    invariant scheduler.stages_woken() == seen.woken
      and scheduler.stages_finished() == seen.finished
    invariant if seen.finished == stages { scheduler.finished_at() == seen.finished_at }
    invariant scheduler.is_after(seen.shown_at)
    invariant if seen.woken_for is some(time) {
      scheduler.furthest_told >= time
        and (seen.woken > watched or scheduler.aims_from(time + seen.half_period + 1))
    }

    match call {
      :pick(now) => {
        answer = scheduler.pick(now) catch _ { continue }

        // Nothing else gets the processor while a task is running.
        if seen.woken > seen.finished and answer != :keep_running(seen.finished) { return false }
        :wake(wakeup) = answer else continue

        // There's no backlog. Only the next stage of the next frame is woken, for a future refresh.
        if wakeup.frame != seen.frames or wakeup.stage != seen.woken { return false }
        if wakeup.stage >= stages or wakeup.refresh_at <= now { return false }
        seen.woken += 1

        // A task is woken at most once for a refresh.
        if wakeup.stage != watched { continue }
        if seen.woken_for is some(time) and wakeup.refresh_at - seen.half_period <= time {
          return false
        }

        seen.woken_for = wakeup.refresh_at
      }
      :finish(now, stage) => {
        scheduler.finish(now, stage) catch _ { continue }
        if stage != seen.finished or stage >= seen.woken { return false }
        seen.finished += 1
        seen.finished_at = now
      }
      :request(now) => scheduler.request(now) catch _ { continue }
      :set_mode(now, mode) => scheduler.set_mode(now, mode) catch _ { continue }
      :state_period(now, stated) => scheduler.state_period(now, stated) catch _ { continue }
      :take_report => _ = scheduler.take_report()
      :refresh(now, stamp) => {
        old_period = scheduler.period()
        answer = scheduler.refresh(now, stamp) catch _ { continue }

        // A time that a task was told under the old rate no longer stands for a refresh.
        // `finds_only_real_rates` says when a rate may count as new.
        if scheduler.has_new_rate() and scheduler.period() != old_period { seen.woken_for = none }
        frame = answer else continue

        // A frame is never shown before all its stages finish.
        if seen.finished != stages or seen.finished_at > frame.shown_at { return false }
        if frame.shown_at > stamp or frame.shown_at > now { return false }

        // Frames appear in order, and each has input from after the one before was shown.
        if frame.number != seen.frames or frame.shown_at <= seen.shown_at { return false }
        if frame.input_at < seen.shown_at { return false }
        seen = Seen {
          frames: seen.frames + 1,
          shown_at: frame.shown_at,
          woken_for: seen.woken_for,
          half_period: scheduler.period() / 2,
        }
      }
    }
  }

  true
}
