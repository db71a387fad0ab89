// A simulated display, whose refreshes are regular but whose timestamps aren't.

pub module

import random
import ./framesched { Period, Span, Time }

// How often something happens, out of 1,000.
pub type PerMille = Int where 0 <= it <= 1000

// The defaults make a perfect 60 Hz display.
pub data Panel {
  period: Period = 16_666_667,
  noise: Span = 0,         // A stamp is up to this far from its refresh, either way.
  report_delay: Span = 0,  // The time from a stamp to the host hearing of it.
  lost: PerMille = 0,      // Refreshes that the host never hears of.
  strays: PerMille = 0,    // Stamps that are up to half a period late.
}

// `at` is the true time, which a real host wouldn't know.
pub data Refresh { at: Time, stamp: Time, reported_at: Time, is_lost: Bool }

// Change `panel` to change the display's mode.
pub type Display { pub panel: Panel, rng: random.Rng, at: Time = 0, reported_at: Time = 0 }

// The same seed gives the same refreshes.
pub fn Display.new(panel: Panel, seed: Int = 0) -> Display {
  Display { panel, rng: random.new(seed) }
}

// Returns the next refresh. Reports arrive in order, even if noise puts their stamps out of order.
pub fn Display.next(edit self) -> Refresh {
  @at += @panel.period
  var error = @rng.between(-min(@panel.noise, @at), @panel.noise)
  if @rng.below(1000) < @panel.strays { error = @rng.below(@panel.period / 2) }
  stamp = @at + error
  @reported_at = max(@reported_at, stamp + @panel.report_delay)
  Refresh { at: @at, stamp, reported_at: @reported_at, is_lost: @rng.below(1000) < @panel.lost }
}

// Passes over the time up to `now`, if it's behind, so that no report comes before that.
internal fn Display.catch_up(edit self, now: Time) {
  if @reported_at >= now { return }
  @at = now
  @reported_at = now
}
