// Fits evenly spaced refreshes to noisy timestamps, in fixed point.
//
// This is an alpha-beta filter. Its gains shrink so that it gives the least-squares line through
// its first `memory` stamps, and then stay put, so that it follows a clock that drifts. It stores
// no stamps but the last.
import ./units { Period, Time, max_period, min_period }

// One nanosecond in fixed point, which has 16 bits of fraction.
const one = 1 << 16

const memory = 64

// The mean error is a moving average over about this many stamps.
const noise_memory = 16

// It takes this many stamps to judge the period and the noise.
const enough_stamps = 8

type FixedPeriod = Int where min_period * one <= it <= max_period * one
type FixedError = Int where -max_period * one <= it <= max_period * one
type FixedNoise = Int where 0 <= it <= max_period * one
type Count = Int where 1 <= it <= memory

pub type Fit {
  // The fitted time of the last refresh is `offset` after `stamp`. A whole Time wouldn't fit in
  // fixed point.
  stamp: Time,
  offset: FixedError = 0,
  step: FixedPeriod,
  noise: FixedNoise = 0,  // A moving average of how far stamps are from their predictions.
  count: Count = 1,
}

// How a stamp relates to the fit: it's the next refresh, a later one, or not near any new one.
pub type Verdict = next | after_gap | stray

// Starts from one stamp and a guess at the period.
pub fn Fit.new(stamp: Time, period: Period) -> Fit { Fit { stamp, step: period * one } }

// Starts from two stamps in a row, unless no display could have given them.
pub fn Fit.through(first: Time, second: Time) -> Fit? {
  period = try Period.of(second - first)
  Fit { stamp: second, step: period * one, count: 2 }
}

pub fn Fit.period(self) -> Period { (@step + one / 2) / one }

pub fn Fit.jitter(self) -> Int {
  claim 0 <= result <= max_period
  claim result * one <= @noise < (result + 1) * one

  @noise / one
}

pub fn Fit.stamps_seen(self) -> Int { @count }
pub fn Fit.is_settled(self) -> Bool { @count >= enough_stamps }

// Whether it has settled, and its last stamp is off the fitted line. If not, its mean error may
// only be left over from a wrong first guess.
pub fn Fit.is_noisy(self) -> Bool { @is_settled() and @offset.abs() >= one }

// Whether it would put another fit's usual error down to noise, and not call it a stray.
pub fn Fit.tolerates_noise_of(self, other: Fit) -> Bool { other.noise <= @tolerance() }

// Predicts the first refresh after a time.
pub fn Fit.next_after(self, time: Int) -> Int {
  require 0 <= time <= Int.max_value() - 2 * max_period

  claim time < result <= time + @period() + 1
  claim result == @first_after(time)

  (_, phase) = split(@since_refresh(time), @step)
  time + (@step - phase + one - 1) / one
}

// Learns from a stamp. A stray one changes nothing.
pub fn Fit.observe(edit self, stamp: Time) -> Verdict {
  claim if result is :stray { identical(self, old self) }
  claim if (old self).expects(stamp) { result is :next }

  // The mean error moves toward this stamp's error, and never past it.
  claim if result is :next {
    error = (old self).error_of(stamp)
    min(old @noise, error) <= @noise <= max(old @noise, error)
  }

  claim if (old self).is_exact() { @keeps_exact(old self, stamp, result) }

  @learn(stamp, @tolerance())
}

// The same, but whatever the noise so far, a stamp is a stray if it's out by over `limit`.
pub fn Fit.observe_within(edit self, stamp: Time, limit: Int) -> Verdict {
  require 0 <= limit <= max_period

  @learn(stamp, limit * one)
}

inline fn Fit.learn(edit self, stamp: Time, tolerance: Int) -> Verdict {
  half = @step / 2
  (periods, phase) = split(@since_refresh(stamp) + half, @step)
  error = phase - half
  if periods < 1 or error.abs() > tolerance { return :stray }

  // The phase moves by 2(2n - 1) / n(n + 1) of the error, and the period by 6 / n(n + 1) of it.
  // A steady display's cases are split off, so that they don't divide by a variable.
  n = min(@count + 1, memory)
  share = if n == memory { error / (memory * (memory + 1)) } else { error / (n * (n + 1)) }
  @stamp = stamp
  @offset = -share * ((n - 1) * (n - 2))

  // The second stamp replaces the guess, and rounding mustn't leave a trace of that.
  correction = if n == 2 { error } else { 6 * share }
  per_period = if periods == 1 { correction } else { correction / periods }
  @step = (@step + per_period).clamp(min_period * one, max_period * one)
  @noise += (error.abs() - @noise) / min(@count, noise_memory)
  @count = n
  if periods == 1 { :next } else { :after_gap }
}

// The second stamp's error is that of the guess, and the fit starts by counting it as noise. Just
// as it settles, this takes that out again, if it's over three quarters of the mean error. Any
// less can't be told from the noise.
pub fn Fit.forget_guess(edit self, guess: Period) {
  errors = enough_stamps - 1
  share = (@step - guess * one).abs() / errors
  if 4 * share > 3 * @noise { @noise = max(@noise - share, 0) * errors / (errors - 1) }
}

// Whether a stamp comes after the next refresh, and whether the noise so far can't explain that.
pub fn Fit.is_late(self, stamp: Time) -> Bool { @since_refresh(stamp) > @step }

pub fn Fit.is_clearly_late(self, stamp: Time) -> Bool {
  @since_refresh(stamp) > @step + @noise_limit()
}

// The largest error that counts as noise.
fn Fit.tolerance(self) -> Int {
  if @is_settled() { @noise_limit() } else { @step / 4 }
}

// The floor lets a very clean display drift.
fn Fit.noise_limit(self) -> Int { min(6 * @noise + @step / 256, @step / 4) }

// The fixed-point time since the last fitted refresh. After 39 hours it's too large for an Int.
fn Fit.since_refresh(self, time: Int) -> i128 { (i128(time) - @stamp) * one - @offset }

// Splits a fixed-point time into whole periods and what's left over.
inline fn split(elapsed: i128, step: FixedPeriod) -> (Int, Int) {
  require -(1 << 80) <= elapsed <= 1 << 80

  claim 0 <= result.1 < step
  claim result.0 == elapsed.floor_div(step) and result.0 * step + result.1 == elapsed

  // A running display stays within these two cases, which need no division.
  if 0 <= elapsed < step { return (0, Int(elapsed)) }
  if step <= elapsed < 2 * step { return (1, Int(elapsed) - step) }
  (Int(elapsed.floor_div(step)), Int(elapsed.floor_mod(step)))
}

// The rest is only for claims.

// How far a stamp is from the next refresh, in fixed point.
spec fn Fit.error_of(self, stamp: Int) -> Int { ((stamp - @stamp) * one - @offset - @step).abs() }

// Whether a settled fit puts a stamp's distance from the next refresh down to noise. It allows six
// times the mean error and 0.4% of the period, but no more than a quarter of the period.
pub spec fn Fit.expects(self, stamp: Int) -> Bool {
  error = @error_of(stamp)
  @count >= 8 and error <= 6 * @noise + @step / 256 and error <= @step / 4
}

// The predicted refreshes are evenly spaced, and each is rounded up to a whole nanosecond. The last
// one that was fitted is number 0.
pub spec fn Fit.refresh_at(self, number: Int) -> Int {
  @stamp + (@offset + number * @step).ceil_div(one)
}

pub spec fn Fit.number_after(self, time: Int) -> Int {
  ((time - @stamp) * one - @offset).floor_div(@step) + 1
}

pub spec fn Fit.first_after(self, time: Int) -> Int { @refresh_at(@number_after(time)) }

// Whether it has met no error at all, so that it predicts whole periods from its stamp.
pub spec fn Fit.is_exact(self) -> Bool { @offset == 0 and @noise == 0 and @step == @period() * one }

pub spec fn Fit.exact_stamp(self) -> Int { @stamp }

// An exact fit stays so if a stamp is just as predicted, or is far enough out to be ignored.
pub spec fn Fit.keeps_exact(self, before: Fit, stamp: Int, verdict: Verdict) -> Bool {
  period = before.period()
  elapsed = stamp - before.stamp
  if elapsed > 0 and elapsed.floor_mod(period) == 0 {
    self == Fit { ..before, stamp: @stamp, count: @count }
      and @stamp == stamp
      and @count == min(before.count + 1, memory)
      and verdict == if elapsed == period { :next } else { :after_gap }
  } else if before.count >= 8 and is_stray(elapsed, period) {
    verdict is :stray
  } else {
    true
  }
}

// Whether a time is over 0.4% of the period from any multiple of it.
pub spec fn is_stray(time: Int, period: Period) -> Bool {
  phase = time.floor_mod(period)
  256 * min(phase, period - phase) > period
}

// `first_after` passes over no predicted refresh.
pub proof fn no_refresh_is_skipped(fit: Fit, time: Int, number: Int) {
  claim fit.first_after(time) > time
  claim if fit.refresh_at(number) > time { fit.first_after(time) <= fit.refresh_at(number) }
}

// The period that's reported is the one that's predicted by.
pub proof fn refreshes_are_a_period_apart(fit: Fit, number: Int) {
  claim (fit.refresh_at(number + 1) - fit.refresh_at(number) - fit.period()).abs() <= 1
}
