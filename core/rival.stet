// A second fit, made from scratch to the stamps that surprise the first.
//
// It starts from the first surprising stamp, since the one before that had the old rhythm.
import ./fit { Fit }
import ./units { Time }

pub type Rival { attempt: Fit? = none }

pub fn Rival.new() -> Rival { Rival {} }

// Its fit, however few stamps that has.
pub fn Rival.fit(self) -> Fit? { @attempt }

// It has to explain every stamp, or it starts again from the last two.
pub fn Rival.observe(edit self, last_stamp: Time, stamp: Time) {
  if edit @attempt is some(fit) and fit.observe(stamp) is :next { return }
  @attempt = Fit.through(last_stamp, stamp)
}

pub fn Rival.clear(edit self) { @attempt = none }
