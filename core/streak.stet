// The latest run of stamps that are evenly spaced, to within 0.2% of their period.
//
// Any other fit has to take its first stamps on trust, since it doesn't know the noise yet. This
// one is strict from the start, so it can't mix two rhythms up, and only a clean display gets far.
// That also lets it tell a lone late stamp from noise, and pass over it.
import ./fit { Fit }
import ./units { Period, Time }

// A stamp may be out by one part in this many of the period.
const evenness = 512

pub type Streak { run: Run? }

type Run { fit: Fit, standing: Standing }

// A run is confirmed if its last stamp came a period after the one before, as it had predicted.
// It's interrupted if it passed that stamp over.
type Standing = unconfirmed | confirmed | interrupted

// Starts from a stamp and the host's guess, which counts as a confirmation.
pub fn Streak.new(stamp: Time, guess: Period) -> Streak {
  Streak { run: Run { fit: Fit(stamp, guess), standing: :confirmed } }
}

// Its fit, once that has settled and is confirmed.
pub fn Streak.fit(self) -> Fit? {
  run = try @run
  if run.fit.is_settled() and run.standing is :confirmed { run.fit } else { none }
}

// Learns from a refresh.
pub fn Streak.observe(edit self, last_stamp: Time, stamp: Time) {
  if edit @run is some(run) and run.follow(stamp) { return }
  @run = Run.through(last_stamp, stamp)
}

pub fn Streak.clear(edit self) { @run = none }

fn Run.through(first: Time, second: Time) -> Run? {
  Run { fit: try Fit.through(first, second), standing: :unconfirmed }
}

// Returns false if it has to start again from the last two stamps.
fn Run.follow(edit self, stamp: Time) -> Bool {
  verdict = @fit.observe_within(stamp, @fit.period() / evenness)
  match (@standing, verdict) {
    (:unconfirmed | :confirmed, :next) => @standing = :confirmed
    (:confirmed | :interrupted, :after_gap) => @standing = :unconfirmed

    // An early stamp isn't passed over, since a plan that didn't allow for it would miss it.
    (:confirmed, :stray) if @fit.is_late(stamp) => @standing = :interrupted

    // The stamp before this one had the old rhythm, so it's no part of the new one.
    (:confirmed, :stray) => self = Run { fit: Fit(stamp, @fit.period()), standing: :unconfirmed }
    else => return false
  }

  true
}
