// Displays whose stamps come from a coarse clock.
import framesched { Report }
import random
import ./helpers/host { Host }
import ./helpers/times { ms, second, us }

fn expect_settled(edit host: Host, period: Int, tick: Int) {
  _ = host.run(period, 1000, tick)
  report = host.run(period, 10_000, tick)
  expect report.missed == 0
  expect report.mean_delay() is some(delay) and delay <= 5500 * us
  expect (host.scheduler.period() - period).abs() <= period / 500
}

test "rounded stamps cost a steady display no refresh, and little delay" {
  period = second / each(60, 72, 75, 90, 120, 144, 165)
  var host = Host(period)
  expect_settled(edit host, period, each(ms, 100 * us))
}

test "after a change of rate, rounded stamps cost no refresh, and little delay" {
  tick = each(ms, 100 * us)
  var host = Host(second / 60)
  _ = host.run(second / 60, 2005, tick)
  expect_settled(edit host, second / 144, tick)
}

test "one jump in phase isn't taken for rounding" {
  var host = Host(7 * ms)
  for n in 1..=300 {
    report = host.run(if n == 101 { 6 * ms } else { 7 * ms }, 1)
    expect host.scheduler.period() == 7 * ms and report.missed == Int(n == 101)
    if n > 200 { expect report.worst_delay == 4300 * us }
  }
}

// A period whose rounded stamps never have over 24 equal gaps in a row. Half have at least 7.
fn any_period_between_ticks(edit rng: random.Rng, tick: Int) -> Int {
  whole_ticks = rng.between(3 * ms, (200 * ms) >> rng.below(6)) / tick * tick
  whole_ticks + (2 * rng.below(2) - 1) * rng.between(tick / 25, tick / (2 + 6 * rng.below(2)))
}

// Random noise of a tick's size misses nothing, and adds under a tick to the delay.
fn expect_as_good_as_noise(host: Host, report: Report, period: Int, tick: Int, work: Int) {
  expect report.missed == 0
  expect report.mean_delay() is some(delay) and delay < work + 200 * us + tick
  expect (host.scheduler.period() - period).abs() <= period / 500
}

test "rounding does no more harm than noise, at any rate and phase, and after any other rate" (
  seed: u32,
) {
  var rng = random.new(seed)
  tick = [ms, 100 * us, rng.between(us, ms)][rng.below(3)]
  period = any_period_between_ticks(edit rng, tick)
  before = if rng.below(2) == 0 { period } else { any_period_between_ticks(edit rng, tick) }
  var host = Host(before, work: 1200 * us)
  host.next_refresh += rng.below(second)
  _ = host.run(before, rng.below(2) * rng.below(100), tick)
  _ = host.run(period, 1000, tick)
  report = host.run(period, 200, tick)
  expect_as_good_as_noise(host, report, period, tick, 1200 * us)
}

test "rounding to the nearest tick does no more harm than noise, though stamps are in the future" {
  period = second / each(60, 72, 75, 90, 120, 144, 165)
  var host = Host(period)
  host.next_refresh += each(0..5) * 200 * us
  for n in 1..=1200 {
    host.refresh(host.next_refresh, (host.next_refresh + ms / 2) / ms * ms)
    if n == 1000 { _ = host.take_report() }
  }

  report = host.take_report()
  expect_as_good_as_noise(host, report, period, ms, 4100 * us)
}

test "24 equal gaps in a row are still taken for rounding" {
  period = 7 * ms + each(-40, 40) * us
  var host = Host(period)
  host.next_refresh += each(0..5) * 200 * us
  _ = host.run(period, 1000, ms)
  report = host.run(period, 200, ms)
  expect_as_good_as_noise(host, report, period, ms, 4100 * us)
}

test "rounding is still found among stray or lost stamps" {
  period = second / 72
  interval = each(7, 20)
  is_lost = each(true, false)
  var host = Host(period)
  host.next_refresh += each(0..5) * 200 * us
  for n in 1..=1200 {
    now = host.next_refresh + if n % interval == 0 { 4 * ms } else { 0 }
    if is_lost and n % interval == 0 {
      host.lose_refresh()
    } else {
      host.refresh(now, now / ms * ms)
    }

    if n == 1000 { _ = host.take_report() }
  }

  expect host.take_report().missed == 0 and (host.scheduler.period() - period).abs() <= period / 500
}

test "a little noise before the rounding does no harm" {
  period = 21_304_982
  var rng = random.new(each(0..40)), host = Host(second / 166)
  host.set_period(period)
  for n in 1..=500 {
    noisy = host.next_refresh + rng.below(40 * us)
    host.refresh(host.next_refresh + 40 * us, noisy / (100 * us) * (100 * us))
    if n == 300 { _ = host.take_report() }
  }

  report = host.take_report()
  expect_as_good_as_noise(host, report, period, 100 * us, 4100 * us)
}

test "a new rate isn't mistaken for the old one with lost stamps" {
  (before, after) = each((144, 72), (186, 99), (143, 71), (1000, 380))
  var host = Host(second / before, work: 1200 * us)
  _ = host.run(second / before, each(100..120), ms)
  _ = host.run(second / after, 300, ms)
  report = host.run(second / after, 100, ms)
  expect_as_good_as_noise(host, report, second / after, ms, 1200 * us)
}
