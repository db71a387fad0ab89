import random

const hz60 = 16_666_667

// The plain version: a least-squares line in floats. Returns its period and its next refresh.
fn least_squares(stamps: [Int]) -> (F64, F64) {
  n = F64(stamps.size)
  mean_x = (n - 1.0) / 2.0
  mean_y = F64(stamps.sum()) / n
  var covariance = 0.0, variance = 0.0
  for x, y in stamps {
    covariance += (F64(x) - mean_x) * (F64(y) - mean_y)
    variance += (F64(x) - mean_x).powi(2)
  }

  slope = covariance / variance
  (slope, mean_y + slope * (n - mean_x))
}

fn steady_fit(period: Period, refreshes: Int) -> Fit {
  var fit = Fit(0, period)
  for n in 1..=refreshes { _ = fit.observe(n * period) }
  fit
}

test "the first 64 stamps give the least-squares line, to the nanosecond" (seed: u32) {
  var rng = random.new(seed), stamps: List<Int> = [hz60], fit = Fit(hz60, hz60)
  for n in 2..=memory {
    // Alternating signs keep the noise steady, so that no stamp is a stray.
    stamp = n * hz60 + (n % 2 * 2 - 1) * rng.between(100_000, 300_000)
    stamps.push(stamp)
    expect fit.observe(stamp) == :next

    (period, next) = least_squares(stamps)
    expect (F64(fit.period()) - period).abs() <= 1.0
    expect (F64(fit.next_after(stamp + hz60 / 2)) - next).abs() <= 2.0
  }
}

test "a fit keeps the fraction of a nanosecond in a period" {
  var fit = Fit(0, hz60)
  for n in 1..=600 { _ = fit.observe(n * 1_000_000_000 / 60) }

  // A period in whole nanoseconds would be 1,200 ns out after this minute.
  expect (fit.next_after(70_000_000_000 - hz60 / 2) - 70_000_000_000).abs() < 20
}

test "predictions are much steadier than the stamps" {
  var rng = random.new(each(0..5)), fit = Fit(hz60, hz60)
  period = 16_683_350  // 59.94 Hz
  for n in 2..2000 {
    _ = fit.observe(n * period + rng.between(-500_000, 500_000))
    if n > 100 {
      expect (fit.next_after(n * period + period / 2) - (n + 1) * period).abs() < 250_000
      expect 100_000 < fit.jitter() < 400_000
    }
  }
}

test "a lost stamp doesn't stretch the period" {
  var fit = steady_fit(hz60, 20)
  expect fit.observe(23 * hz60) == :after_gap
  expect fit.period() == hz60 and fit.next_after(23 * hz60) == 24 * hz60
}

test "a stamp that's repeated, old or far from any refresh is a stray" {
  var fit = steady_fit(hz60, 20)
  expect fit.observe(each(20 * hz60, 3 * hz60, 21 * hz60 + 1_000_000)) == :stray
  expect fit == steady_fit(hz60, 20)
}

test "a fit predicts across the whole range of the clock" {
  period = each(min_period, hz60, max_period)
  time = each(0, 1 << 47, 1 << 62)
  expect steady_fit(period, 20).next_after(time) == (time / period + 1) * period
}

test "a fit follows a clock that drifts by 1% in a few minutes" {
  var fit = steady_fit(hz60, 100), time = 100 * hz60
  for n in 1..=16_000 {
    time += hz60 + 10 * n
    expect (fit.next_after(time - hz60 / 2) - time).abs() < 10_000
    expect fit.observe(time) == :next
  }
}
