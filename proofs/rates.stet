// When a new rate may be taken up, for a host that makes any calls at any times.
part of proved

// The host watches for new rates. Each one lets a task be woken for the same time again, so the
// scheduler mustn't find one in a steady display's noise.
pub fn finds_only_real_rates(
  stages: Size,
  period: Period,
  margin: Span,
  calls: [Call],
) -> ProofOnly<Bool> {
  require stages >= 1

  claim result

  var scheduler = Scheduler(stages, period, margin)
  spec var is_kept = true
  spec var stamps_at_this_rate = 0
  spec var has_found_rate = false  // Since the first guess, or the last statement.
  spec var unexpected: u8 = 0      // A bit for each of the last 8 stamps.
  for call in calls {
    invariant is_kept
    invariant scheduler.rhythm.rival_stamps() <= stamps_at_this_rate
    invariant is_subset(scheduler.rhythm.recent.surprises, unexpected)
    invariant scheduler.rhythm.stamps_at_rate <= stamps_at_this_rate
    invariant if has_found_rate {
      scheduler.has_started() and not scheduler.rhythm.has_first_fit()
    }

    // A fit that hasn't settled has expected none of its stamps.
    invariant if scheduler.rhythm.current_fit().stamps_seen() < 8 {
      latest_run(unexpected) >= scheduler.rhythm.stamps_at_rate
    }

    match call {
      :pick(now) => _ = scheduler.pick(now) catch _ { continue }
      :finish(now, stage) => scheduler.finish(now, stage) catch _ { continue }
      :request(now) => scheduler.request(now) catch _ { continue }
      :set_mode(now, mode) => scheduler.set_mode(now, mode) catch _ { continue }
      :state_period(now, stated) => scheduler.state_period(now, stated) catch _ { continue }
      :take_report => _ = scheduler.take_report()
      :refresh(now, stamp) => {
        spec before = scheduler.rhythm
        spec is_stated = scheduler.period_stated_before(min(stamp, now)) is not none
        counted = refreshes_counted(scheduler)
        _ = scheduler.refresh(now, stamp) catch _ { continue }
        if refreshes_counted(scheduler) == counted { continue }
        spec stamps_at_this_rate += 1
        spec is_unexpected = not before.expects(min(stamp, now))
        proof shifting_keeps_subsets(before.recent.surprises, unexpected, is_unexpected)
        proof shifting_lengthens_the_run(unexpected)
        spec unexpected = shift_in(unexpected, is_unexpected)
        spec has_found_rate = has_found_rate and not is_stated
        if not scheduler.has_new_rate() { continue }

        // The period has moved by over 0.2%. Unless the host stated it, the old rate has had 8
        // stamps, and half of the last 8 were beyond its noise. A quarter will do after 16 stamps,
        // if the mean error is halved. None is needed if it's cut to under an eighth, by the first
        // rate that's found after a guess, while the fit has at most 16 stamps.
        spec old_fit = before.current_fit()
        spec jitter = scheduler.rhythm.current_fit().jitter()
        spec is_much_closer = stamps_at_this_rate >= 16 and 2 * jitter < old_fit.jitter()
        spec was_misled =
          not has_found_rate and old_fit.stamps_seen() <= 16 and 8 * jitter < old_fit.jitter()
        spec has_evidence = stamps_at_this_rate >= 8
          and (was_misled or unexpected.count_ones() >= (if is_much_closer { 2 } else { 4 }))
        spec is_kept = is_kept
          and (is_stated or has_evidence)
          and (scheduler.period() - before.period()).abs() > before.period() / 512
        spec stamps_at_this_rate = 0
        spec has_found_rate = not is_stated
      }
    }
  }

  proof_only(is_kept)
}

fn refreshes_counted(scheduler: Scheduler) -> Int {
  scheduler.report.shown + scheduler.report.missed + scheduler.report.idle
}
