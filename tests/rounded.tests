// Displays whose stamps come from a coarse clock.
import framesched { Report }
import random
import ./rig { Rig, ms, second, us }

fn expect_settled(edit rig: Rig, period: Int, tick: Int) {
  _ = rig.run(period, 1000, tick)
  report = rig.run(period, 10_000, tick)
  expect report.missed == 0
  expect report.mean_delay() is some(delay) and delay <= 5500 * us
  expect (rig.period() - period).abs() <= period / 500
}

test "rounded stamps cost a steady display no refresh, and little delay" {
  period = second / each(60, 72, 75, 90, 120, 144, 165)
  var rig = Rig(period)
  expect_settled(edit rig, period, each(ms, 100 * us))
}

test "nor do they after a change of rate" {
  tick = each(ms, 100 * us)
  var rig = Rig(second / 60)
  _ = rig.run(second / 60, 2005, tick)
  expect_settled(edit rig, second / 144, tick)
}

test "one jump in phase isn't taken for rounding" {
  var rig = Rig(7 * ms)
  for n in 1..=300 {
    report = rig.run(if n == 101 { 6 * ms } else { 7 * ms }, 1)
    expect rig.period() == 7 * ms and report.missed == Int(n == 101)
    if n > 200 { expect report.worst_delay == 4300 * us }
  }
}

// A period whose rounded stamps never have over 24 equal gaps in a row. Half have at least 7.
fn any_period(edit rng: random.Rng, tick: Int) -> Int {
  whole_ticks = rng.between(3 * ms, (200 * ms) >> rng.below(6)) / tick * tick
  whole_ticks + (2 * rng.below(2) - 1) * rng.between(tick / 25, tick / (2 + 6 * rng.below(2)))
}

// Random noise of a tick's size misses nothing, and adds under a tick to the delay.
fn expect_as_good_as_noise(rig: Rig, report: Report, period: Int, tick: Int, work: Int) {
  expect report.missed == 0
  expect report.mean_delay() is some(delay) and delay < work + 200 * us + tick
  expect (rig.period() - period).abs() <= period / 500
}

test "rounding does no more harm than noise, at any rate and phase, and after any other rate" (
  seed: u32,
) {
  var rng = random.new(seed)
  tick = [ms, 100 * us, rng.between(us, ms)][rng.below(3)]
  period = any_period(edit rng, tick)
  before = if rng.below(2) == 0 { period } else { any_period(edit rng, tick) }
  var rig = Rig(before, work: 1200 * us)
  rig.time = rng.below(second)
  _ = rig.run(before, rng.below(2) * rng.below(100), tick)
  _ = rig.run(period, 1000, tick)
  report = rig.run(period, 200, tick)
  expect_as_good_as_noise(rig, report, period, tick, 1200 * us)
}

test "nor does rounding to the nearest tick, which puts some stamps in the future" {
  period = second / each(60, 72, 75, 90, 120, 144, 165)
  var rig = Rig(period)
  rig.time = each(0..5) * 200 * us
  for n in 1..=1200 {
    rig.time += period
    rig.report(rig.time, (rig.time + ms / 2) / ms * ms)
    if n == 1000 { _ = rig.take_report() }
  }

  report = rig.take_report()
  expect_as_good_as_noise(rig, report, period, ms, 4100 * us)
}

test "24 equal gaps in a row are still taken for rounding" {
  period = 7 * ms + each(-40, 40) * us
  var rig = Rig(period)
  rig.time = each(0..5) * 200 * us
  _ = rig.run(period, 1000, ms)
  report = rig.run(period, 200, ms)
  expect_as_good_as_noise(rig, report, period, ms, 4100 * us)
}

test "rounding is still found among stray or lost stamps" {
  period = second / 72
  interval = each(7, 20)
  is_lost = each(true, false)
  var rig = Rig(period)
  rig.time = each(0..5) * 200 * us
  for n in 1..=1200 {
    rig.time += period
    now = rig.time + if n % interval == 0 { 4 * ms } else { 0 }
    if n % interval != 0 or not is_lost { rig.report(now, now / ms * ms) }
    if n == 1000 { _ = rig.take_report() }
  }

  expect rig.take_report().missed == 0 and (rig.period() - period).abs() <= period / 500
}

test "a little noise before the rounding does no harm either" {
  period = 21_304_982
  var rng = random.new(each(0..40)), rig = Rig(second / 166)
  for n in 1..=500 {
    rig.time += period
    rig.report(rig.time + 40 * us, (rig.time + rng.below(40 * us)) / (100 * us) * (100 * us))
    if n == 300 { _ = rig.take_report() }
  }

  report = rig.take_report()
  expect_as_good_as_noise(rig, report, period, 100 * us, 4100 * us)
}

test "a new rate isn't mistaken for the old one with lost stamps" {
  (before, after) = each((144, 72), (186, 99), (143, 71), (1000, 380))
  var rig = Rig(second / before, work: 1200 * us)
  _ = rig.run(second / before, each(100..120), ms)
  _ = rig.run(second / after, 300, ms)
  report = rig.run(second / after, 100, ms)
  expect_as_good_as_noise(rig, report, second / after, ms, 1200 * us)
}
