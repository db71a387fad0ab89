// Recognizes stamps that have been rounded to the ticks of a coarse clock.
//
// Their errors aren't random. At 144 Hz, stamps in whole milliseconds are 7 apart 17 times, and
// then 6. Each run passes for a clean display, and each odd gap for a jump in phase. But the odd
// gap keeps coming back, so for as long as it does, a fit is made here that takes it as noise.
import ./fit { Fit }
import ./units { Period, Time, max_period }

// After more equal gaps than this, an odd one is a jump in phase.
const longest_run = 24

// This many stamps take in a second odd gap, and enough after it to show in the mean error.
const stamps_to_convince = 32

type Gap = Int where -(1 << 62) <= it <= 1 << 62
type Tick = Int where -max_period / 2 <= it <= max_period / 2
type Run = Int where 0 <= it <= longest_run

pub type Rounding { last_raw_stamp: Time, last_gap: Gap = 0, pattern: Pattern? = none }

// Each gap is the usual one, or is off it by `tick`, which may be negative. `run` counts the usual
// gaps since the last odd one.
type Pattern {
  fit: Fit,
  last_raw_stamp: Time,
  usual_gap: Period,
  tick: Tick,
  run: Run = 0,
  follows_loss: Bool = false,
}

pub fn Rounding.new(raw_stamp: Time) -> Rounding { Rounding { last_raw_stamp: raw_stamp } }

// The fit to the stamps, once it's clear that they're rounded.
pub fn Rounding.fit(self) -> Fit? {
  pattern = try @pattern
  if pattern.fit.stamps_seen() >= stamps_to_convince { pattern.fit } else { none }
}

// Learns from a refresh. The pattern is looked for in the raw stamps, since cutting back one that
// was rounded up would hide it. A new pattern is only looked for if it `is_wanted`, which spares a
// well-fitted display the work, but one that has been found is followed until it breaks.
pub fn Rounding.observe(edit self, stamp: Time, raw_stamp: Time, is_wanted: Bool) {
  gap = raw_stamp - replace(edit @last_raw_stamp, raw_stamp)
  gap_before = replace(edit @last_gap, gap)
  if edit @pattern is some(pattern) and pattern.follow(stamp, raw_stamp) { return }
  @pattern = none
  if not is_wanted { return }

  usual_gap = Period.of(gap_before) else return
  tick = gap - usual_gap
  if 0 < tick.abs() <= usual_gap / 2 {
    @pattern = Pattern { fit: Fit(stamp, usual_gap), last_raw_stamp: raw_stamp, usual_gap, tick }
  }
}

// Returns false if the stamp breaks the pattern. One that's lost or late doesn't, by itself.
fn Pattern.follow(edit self, stamp: Time, raw_stamp: Time) -> Bool {
  elapsed = raw_stamp - @last_raw_stamp
  gaps = if elapsed == 2 * @usual_gap or elapsed == 2 * @usual_gap + @tick { 2 } else { 1 }

  // Two losses in a row may mean that the rate has halved.
  if gaps == 2 and @follows_loss { return false }
  slip = elapsed - gaps * @usual_gap
  if slip == 0 and @run + gaps <= longest_run {
    @run += gaps
  } else if slip == @tick and @run + gaps > 1 {  // Two odd gaps in a row are a change of rate.
    @run = 0
  } else {
    is_late = max(@tick, 0) < slip < @usual_gap
    return is_late
  }

  @last_raw_stamp = raw_stamp
  @follows_loss = gaps == 2

  // Rounding explains an error of about a tick. A nearby rate may have the same two gaps.
  @fit.observe_within(stamp, 3 * @tick.abs() / 2) is not :stray
}
