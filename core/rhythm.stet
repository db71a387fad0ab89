// Follows a display's refreshes, even when their rate or phase jumps.
//
// One odd stamp shouldn't move the fit, but a run of them means that the display has changed. So
// three challengers are trained beside it: a rival, a streak and a fit to rounded stamps.
// `Rhythm.successor` alone decides when one of them takes over.
//
// Throughout core/, a `stamp` has been cut back to the time of its report, if it was later than
// that. A `raw_stamp` is as the display gave it.
import ../proofs/bits { is_subset, shift_in, subset_is_smaller }
import ./fit { Fit, Verdict, is_stray }
import ./recent { Recent }
import ./rival { Rival }
import ./rounding { Rounding }
import ./streak { Streak }
import ./units { Period, Time, max_period }

// The rhythm is broken if this many of the last 8 stamps were strays. When a display doubles its
// rate, every other stamp is one.
const strays_to_break = 4

// A rival that's much closer to the stamps needs only this many. A noisy fit allows a quarter of a
// period either way, so it can settle where it accepts two in three stamps of another rate.
const strays_if_closer = 2

// A rival is much closer if the old mean error is over this many times its own.
const closer_error_ratio = 2

// A rival that has explained this many stamps in a row hasn't done so by luck.
const stamps_beyond_luck = 16

// A fit on trial was misled if its mean error is over this many times a streak's.
const misled_error_ratio = 8

// Two periods are the same rate if they differ by no more than one part in this many, or 0.2%.
const same_rate_parts = 512

// Until it settles, a fit's period may be over the guess by one part in this many, or 3%.
const early_growth_parts = 32

// A fit bears the guess out if it has this many stamps, and agrees to one part in 128, or 0.8%.
const stamps_to_bear_out = 3
const bear_out_parts = 128

// The fit that grew from the guess is on trial while it has at most this many stamps. It took its
// first 8 on trust, and a change of rate among those has had 8 more by then.
const trial_stamps = 16

// After a rest, a last stamp that's more than this many periods old can't vouch for the rhythm.
const periods_until_stale = 8

// No rate is given up until this many stamps after it was taken up.
const stamps_between_rates = 8

type StampsAtRate = Int where 0 <= it <= stamps_between_rates

pub type Rhythm {
  fit: Fit,
  rival: Rival,
  rounding: Rounding,
  streak: Streak,
  first_guess: Period,
  is_first_fit: Bool = true,  // Whether `fit` grew from the guess, and didn't take over.
  pub readonly stamps_at_rate: StampsAtRate = 0,  // Since the first, or the last new rate.
  pub readonly last_stamp: Time,

  // Whether the last stamp made it take up a new rate. A jump in phase alone isn't one, and nor is
  // a difference in period that's under 0.2%, or within the stamps' noise.
  pub readonly has_new_rate: Bool = false,

  // Whether a rest ended long after the last stamp, and nothing has confirmed the rhythm since.
  pub readonly is_stale: Bool = false,

  pub readonly recent: Recent = Recent(),  // This is cleared whenever the rhythm is seen to hold.
}

// A fit that takes over. To be a new rate, it has to stand out from `old_noise` as well as its own.
data Successor { fit: Fit, old_noise: Size = 0 }

pub fn Rhythm.new(stamp: Time, period: Period) -> Rhythm {
  Rhythm {
    fit: Fit(stamp, period),
    rival: Rival(),
    rounding: Rounding(stamp),
    streak: Streak(stamp, period),
    first_guess: period,
    last_stamp: stamp,
  }
}

pub fn Rhythm.period(self) -> Period { @fit.period() }

// Predicts the first refresh after a time.
pub fn Rhythm.next_after(self, time: Int) -> Int {
  require 0 <= time <= Int.max_value() - 2 * max_period

  claim time < result <= time + @period() + 1
  claim result == @first_after(time)

  @fit.next_after(time)
}

// How much earlier than predicted a refresh may be stamped. It's none while the fit is new or
// stale, or the last two stamps have both surprised it.
pub fn Rhythm.uncertainty(self) -> Size? {
  claim if result is some(spread) { spread <= 3 * max_period and spread == 3 * @fit.jitter() }
  claim (result is none) == (@fit.stamps_seen() < 8 or @is_stale or @recent.surprises % 4 == 3)

  if not @fit.is_settled() or @is_stale or @recent.ends_with_two_surprises() { return none }
  3 * @fit.jitter()
}

// A resting host may have turned the display's interrupt off, so the display may have changed
// unseen.
pub fn Rhythm.resume(edit self, now: Time) {
  claim @resumes(old self, now)

  if now - @last_stamp > periods_until_stale * @period() { @is_stale = true }
}

// Starts afresh from a stamp, with a period that the host has stated as the first guess.
pub fn Rhythm.restart(edit self, stamp: Time, period: Period) {
  claim @restarts(old self, stamp, period)

  // The fit's errors may only show that its guess was wrong, unless the host stands by that guess.
  noise = if @fit.is_noisy() or is_same_rate(@first_guess, period) { @fit.jitter() } else { 0 }
  has_new_rate = is_new_rate(@period(), period, noise)
  self = Rhythm { ..Rhythm(stamp, period), has_new_rate }
}

// Learns from a refresh. Without a `raw_stamp`, the stamp is taken to be uncut.
pub fn Rhythm.observe(edit self, stamp: Time, raw_stamp: Time? = none) {
  claim @last_stamp == stamp
  claim @can_follow(old self, stamp)

  // A stamp never makes it stale. An expected one, or a new rate, ends that.
  claim if @is_stale {
    old @is_stale and not (old self).expects(stamp) and not @has_new_rate
  }

  claim if (old @fit).is_exact() and (old self).period() == old @first_guess {
    @keeps_exact(old self, stamp)
  }

  old_period = @period()
  old_jitter = @fit.jitter()
  @train_rival_and_streak(stamp)
  verdict = @train_fit(stamp)
  @keep_records(stamp, verdict, old_period)
  @rounding.observe(stamp, raw_stamp else stamp, is_wanted: @recent.has_surprise())

  spec unexpected = shift_in(old @recent.surprises, not (old self).expects(stamp))
  proof subset_is_smaller(@recent.surprises, unexpected)

  // An exact fit judges the stamp rightly, so it has no cause to give way.
  spec elapsed = stamp - (old @fit).exact_stamp()
  spec is_exact =
    (old @fit).is_exact() and old_period == @first_guess and (old self).can_bear(stamp)
  proof subset_is_smaller(@recent.strays, shift_in(old @recent.strays, verdict is :stray))
  prove if is_exact {
    (verdict is :stray) == (elapsed.floor_mod(old_period) != 0)
      and (verdict is :next) == (elapsed == old_period)
  }

  prove if is_exact {
    old_jitter == 0
      and @keeps_exact(old self, stamp)
      and @recent.strays.count_ones() < 4
      and @recent.surprises != 0xff
      and (@fit.stamps_seen() >= 8 or @recent.strays % 2 == 0)
  }

  if @successor(old_jitter) is some(successor) { @take_up(successor, old_period) }
}

// These two start from the stamp before this one, so they go by how the fit stood then.
fn Rhythm.train_rival_and_streak(edit self, stamp: Time) {
  if @recent.has_surprise() { @rival.observe(@last_stamp, stamp) } else { @rival.clear() }
  if @is_open_to_challenge() { @streak.observe(@last_stamp, stamp) } else { @streak.clear() }
}

// Until the fit has settled, it can't tell a stray from a refresh, and one that it learns from can
// leave it drifting past the true refreshes for dozens of frames. So it starts again from the first
// guess if it can't explain a stamp, or if its period grows by 3%, as a late stamp makes it do.
fn Rhythm.train_fit(edit self, stamp: Time) -> Verdict {
  claim if (old self).expects(stamp) { result is :next }
  claim if (old @fit).is_exact() and (old self).period() == @first_guess {
    @fit.keeps_exact(old @fit, stamp, result)
  }

  if @fit.is_settled() { return @fit.observe(stamp) }
  var trained = @fit
  verdict = trained.observe(stamp)
  if verdict is not :stray
      and trained.period() <= @first_guess + @first_guess / early_growth_parts {
    if trained.is_settled() { trained.forget_guess(@first_guess) }
    @fit = trained
    return verdict
  }

  if @is_regular_stray(stamp) { return :stray }

  // Strays are late, so of the last two stamps, the one that gives the earlier phase is trusted.
  @fit = Fit(min(stamp, @last_stamp + @first_guess), @first_guess)
  :stray
}

// Starting again at every stray would never end if they came under 8 stamps apart. So a further one
// is passed over if it's alone and late, and the fit has 3 stamps that bear the guess out to 0.8%.
fn Rhythm.is_regular_stray(self, stamp: Time) -> Bool {
  bears_guess_out = @fit.stamps_seen() >= stamps_to_bear_out
    and (@period() - @first_guess).abs() <= @first_guess / bear_out_parts
  @recent.has_stray()
    and not @recent.ends_with_surprise()
    and bears_guess_out
    and @fit.is_clearly_late(stamp)
}

fn Rhythm.keep_records(edit self, stamp: Time, verdict: Verdict, old_period: Period) {
  claim is_subset(@recent.surprises, shift_in(old @recent.surprises, verdict is not :next))
  claim is_subset(@recent.strays, shift_in(old @recent.strays, verdict is :stray))

  // Two stamps a period apart show that the rhythm still holds, so the surprises before them are
  // forgotten. A rival that began with those would mix this rhythm up with any that follows.
  if verdict is :next and is_same_rate(old_period, stamp - @last_stamp) and @fit.is_settled() {
    @recent = Recent()
  } else {
    @recent.add(verdict)
  }

  if verdict is not :stray { @is_stale = false }
  @last_stamp = stamp
  if @stamps_at_rate < stamps_between_rates { @stamps_at_rate += 1 }
  @has_new_rate = false
}

// Decides whether the fit gives way, and to which challenger. `old_jitter` is its mean error from
// before the last stamp.
fn Rhythm.successor(self, old_jitter: Size) -> Successor? {
  // A fit with no error is kept, unless the rhythm is broken or a stray comes before it settles.
  claim if old_jitter == 0 and result is not none {
    @recent.strays.count_ones() >= 4
      or @recent.surprises == 0xff
      or (@fit.stamps_seen() < 8 and @recent.strays % 2 == 1)
  }

  // Nothing below could apply, so a steady display is spared the work.
  if not @is_open_to_challenge() { return none }

  // A display that halves its rate gives no strays, but every stamp follows a gap.
  is_broken = @recent.stray_count() >= strays_to_break or @recent.has_only_surprises()
  is_failing = is_broken or (not @fit.is_settled() and @recent.ends_with_stray())
  may_change_rate = @stamps_at_rate == stamps_between_rates

  // Rounded stamps would mislead one rival after another, so their fit comes first.
  if is_failing and @rounding.fit() is some(fit) and may_change_rate { return Successor { fit } }

  if @rival.fit() is some(fit) {
    // One that's far noisier than the old fit may only have been fitted to a burst of strays.
    is_beyond_luck = fit.stamps_seen() >= stamps_beyond_luck
    is_credible = is_beyond_luck or (fit.is_settled() and @fit.tolerates_noise_of(fit))
    if is_broken and is_credible { return Successor { fit } }

    is_much_closer = is_beyond_luck and closer_error_ratio * fit.jitter() < old_jitter
    if is_much_closer and @recent.stray_count() >= strays_if_closer { return Successor { fit } }
  }

  // A streak can settle where regular strays keep any rival from doing so.
  if @streak.fit() is some(fit) and may_change_rate {
    // Gaps with no strays may only mean that the host has the interrupt off.
    is_beaten_by_strays = is_failing and @recent.has_stray()
    was_misled = @is_on_trial() and old_jitter > misled_error_ratio * fit.jitter()

    // If the streak has the guessed rate, the old period was only as good as its stamps.
    old_noise = if is_same_rate(@first_guess, fit.period()) { old_jitter } else { 0 }
    if is_beaten_by_strays or was_misled { return Successor { fit, old_noise } }
  }

  none
}

fn Rhythm.take_up(edit self, successor: Successor, old_period: Period) {
  @fit = successor.fit
  @has_new_rate = is_new_rate(old_period, @period(), max(@fit.jitter(), successor.old_noise))
  if @has_new_rate { @stamps_at_rate = 0 }
  @is_first_fit = false
  @is_stale = false
  @recent = Recent()
}

fn Rhythm.is_open_to_challenge(self) -> Bool { @recent.has_surprise() or @is_on_trial() }
fn Rhythm.is_on_trial(self) -> Bool { @is_first_fit and @fit.stamps_seen() <= trial_stamps }

inline fn is_same_rate(period: Period, other: Int) -> Bool {
  (other - period).abs() <= period / same_rate_parts
}

fn is_new_rate(old_period: Period, period: Period, noise: Size) -> Bool {
  not is_same_rate(old_period, period) and (period - old_period).abs() > 3 * noise
}

// The rest is only for claims.

// What one stamp may do. A new rate needs evidence, and a period that's really different.
pub spec fn Rhythm.can_follow(self, before: Rhythm, stamp: Int) -> Bool {
  unexpected = shift_in(before.recent.surprises, not before.expects(stamp))
  change = (@period() - before.period()).abs()
  is_subset(@recent.surprises, unexpected)
    and @rival_stamps() <= before.rival_stamps() + 1
    and @stamps_at_rate <= before.stamps_at_rate + 1
    and (before.is_first_fit or not @is_first_fit)
    and (before.fit.stamps_seen() < 8 or @fit.stamps_seen() >= 8)
    and if @has_new_rate {
      @has_evidence(before, unexpected.count_ones())
        and @rival_stamps() == 0
        and @stamps_at_rate == 0
        and not @is_first_fit
        and change > before.period() / 512
        and change > 3 * @fit.jitter()
    }
}

// A rival needs 8 stamps of its own, at least 4 of which the old fit didn't expect. With 16 stamps
// and under half the old mean error, 2 of the last 8 will do. Any other fit needs 8 stamps since
// the last new rate. 4 of the last 8 have to be unexpected, unless the old fit hadn't settled, or
// it was the first, with at most 16 stamps and over 8 times the new mean error.
spec fn Rhythm.has_evidence(self, before: Rhythm, unexpected: Int) -> Bool {
  is_much_closer = before.rival_stamps() >= 15 and 2 * @fit.jitter() < before.fit.jitter()
  seen = before.fit.stamps_seen()
  was_misled = before.is_first_fit and seen <= 16 and 8 * @fit.jitter() < before.fit.jitter()
  (before.rival_stamps() >= 7 and unexpected >= (if is_much_closer { 2 } else { 4 }))
    or (before.stamps_at_rate >= 7 and (unexpected >= 4 or seen < 8 or was_misled))
}

// A statement leaves it just like a new rhythm. It's a new rate if the period moves by over 0.2%,
// and by over three times the mean error where that can be told from a wrong guess.
pub spec fn Rhythm.restarts(self, before: Rhythm, stamp: Time, period: Period) -> Bool {
  change = (period - before.period()).abs()
  knows_noise =
    before.fit.is_noisy() or (period - before.first_guess).abs() <= before.first_guess / 512
  is_noise = knows_noise and change <= 3 * before.fit.jitter()
  @starts_from(stamp, period) and @has_new_rate == (change > before.period() / 512 and not is_noise)
}

pub spec fn Rhythm.starts_from(self, stamp: Time, period: Period) -> Bool {
  self == Rhythm { ..Rhythm(stamp, period), has_new_rate: @has_new_rate }
}

// The end of a rest makes it stale if the last stamp is over 8 periods old, and does nothing else.
pub spec fn Rhythm.resumes(self, before: Rhythm, now: Int) -> Bool {
  self == Rhythm { ..before, is_stale: @is_stale }
    and @is_stale == (before.is_stale or now - before.last_stamp > 8 * before.period())
}

// An exact fit that has the first guess's period stays so, through a few stray or lost stamps.
pub spec fn Rhythm.keeps_exact(self, before: Rhythm, stamp: Int) -> Bool {
  period = before.period()
  elapsed = stamp - before.fit.exact_stamp()
  is_true = elapsed.floor_mod(period) == 0
  seen = before.fit.stamps_seen()
  strays = shift_in(before.recent.strays, not is_true)
  surprises = shift_in(before.recent.surprises, elapsed != period)
  if before.can_bear(stamp) {
    not @has_new_rate
      and @fit.is_exact()
      and @period() == period
      and @fit.exact_stamp() == (if is_true { stamp } else { before.fit.exact_stamp() })
      and min(@fit.stamps_seen(), 8) == min(seen + Int(is_true), 8)
      and is_subset(@recent.strays, strays)
      and is_subset(@recent.surprises, surprises)
  }
}

// Whether a stamp is clearly true or stray to an exact fit, and isn't one odd stamp too many.
pub spec fn Rhythm.can_bear(self, stamp: Int) -> Bool {
  period = @period()
  elapsed = stamp - @fit.exact_stamp()
  is_true = elapsed.floor_mod(period) == 0
  elapsed > 0
    and (is_true or (@fit.stamps_seen() >= 8 and is_stray(elapsed, period)))
    and shift_in(@recent.strays, not is_true).count_ones() <= 3
    and shift_in(@recent.surprises, elapsed != period) != 0xff
}

// The first predicted refresh after a time.
pub spec fn Rhythm.first_after(self, time: Int) -> Int { @fit.first_after(time) }

pub spec fn Rhythm.expects(self, stamp: Int) -> Bool { @fit.expects(stamp) }
pub spec fn Rhythm.current_fit(self) -> Fit { @fit }
pub spec fn Rhythm.has_first_fit(self) -> Bool { @is_first_fit }
pub spec fn Rhythm.guessed_period(self) -> Int { @first_guess }

// How many stamps speak for another rhythm.
pub spec fn Rhythm.rival_stamps(self) -> Int {
  if @recent.surprises == 0 {
    0
  } else if @rival.fit() is some(rival) {
    rival.stamps_seen()
  } else {
    1
  }
}
