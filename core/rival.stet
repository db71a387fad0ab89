// A second fit, made from scratch to the stamps that surprise the first.
//
// It starts from the first surprising stamp, since the one before that had the old rhythm.
import ./fit { Fit }
import ./units { Time }

pub type Rival { attempt: Fit? = none }

pub fn Rival.new() -> Rival { Rival {} }

// Its fit, however few stamps that has.
pub fn Rival.fit(self) -> Fit? { @attempt }

// It has to explain every stamp, or it starts again from the last two. It's dropped as soon as it
// isn't wanted.
pub fn Rival.observe(edit self, last_stamp: Time, stamp: Time, is_wanted: Bool) {
  if is_wanted and edit @attempt is some(fit) and fit.observe(stamp) is :next { return }
  @attempt = if is_wanted { Fit.through(last_stamp, stamp) } else { none }
}
