const ms = 1_000_000
const hz144 = 6_944_444

// Feeds in refreshes that follow `start`, in whole milliseconds. Returns the last one's true time.
fn Rounding.follow(edit self, start: Int, period: Int, count: Int) -> Int {
  for n in 1..=count {
    stamp = (start + n * period) / ms * ms
    @observe(stamp, stamp, is_wanted: true)
  }

  start + count * period
}

test "a rounded fit is given up when the rate changes, even to the same gaps, or twice them" {
  var rounding = Rounding(0)
  change = rounding.follow(0, hz144, each(100..118))
  expect rounding.fit() is some(fit) and (fit.period() - hz144).abs() < hz144 / 500
  _ = rounding.follow(change, each(2 * hz144, hz144 / 2, 6_600_000), 8)
  expect rounding.fit() is none
}

test "a clean display that keeps switching between two rates isn't taken for a rounded one" {
  var rounding = Rounding(0), time = 0
  count = each(2..30)
  for n in 0..40 {
    time = rounding.follow(time, (7 + n % 2) * ms, count)
    expect rounding.fit() is none
  }
}
