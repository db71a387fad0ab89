// Displays that give a stray stamp at regular intervals.
import framesched { Report }
import random
import ./helpers/host { Host }
import ./helpers/times { ms, second, us }

test "a regular stray doesn't keep tasks from being woken just in time" {
  period = second / 60
  interval = each(4..=7)
  clean = each(0, 100)
  var host = Host(period)
  _ = host.run(period, clean)
  if clean > 0 { host.state_period(host.last_refresh() + 6 * ms, period) }
  for n in clean + 1..=1200 {
    stamp = n * period + if n % interval == 0 { 5 * ms } else { 0 }
    host.refresh(stamp, stamp)
    if n == 200 { _ = host.take_report() }
  }

  // Each stray has one frame start at once, so more of them mean more delay.
  report = host.take_report()
  expect report.missed == 0
  expect report.mean_delay() is some(delay) and delay <= (if interval == 7 { 7 } else { 9 }) * ms
}

// Refresh `first` is stamped and reported late, and so is each `interval`th one after it.
data Strays { first: Int, interval: Int, lateness: Int, noise: Int = 0 }

fn any_strays(edit rng: random.Rng, period: Int) -> Strays {
  interval = rng.between(4, 12)
  lateness = rng.between(period / 200, period * 45 / 100)
  Strays { first: rng.between(1, interval), interval, lateness }
}

// Gives 200 refreshes, and returns the report on the last 100.
fn run_with_strays(edit host: Host, period: Int, strays: Strays) -> Report {
  var rng = random.new(strays.lateness)
  host.set_period(period)
  for n in 1..=200 {
    lateness = if (n - strays.first) % strays.interval == 0 { strays.lateness } else { 0 }
    stamp = host.next_refresh + lateness + rng.between(-strays.noise, strays.noise)
    host.refresh(stamp, stamp)
    if n == 100 { _ = host.take_report() }
  }

  host.take_report()
}

fn after_clean_stamps(period: Int) -> Host {
  var host = Host(period, work: 2 * ms)
  _ = host.run(period, 100)
  host
}

fn after_guess_or_statement(edit rng: random.Rng, period: Int) -> Host {
  if rng.below(2) == 0 { return Host(period, work: 2 * ms) }
  var host = after_clean_stamps(period)
  host.state_period(host.last_refresh() + ms, period)
  host
}

test "100 refreshes after a right guess, regular strays cost what they do after clean stamps" (
  seed: u32,
) {
  var rng = random.new(seed)
  period = second / rng.between(10, 240)
  strays = any_strays(edit rng, period)
  var host = after_guess_or_statement(edit rng, period), settled = after_clean_stamps(period)
  expect run_with_strays(edit host, period, strays) == run_with_strays(edit settled, period, strays)
}

test "among noise, very late regular strays add no more delay for being there from the start" (
  seed: u32,
) {
  var rng = random.new(seed)
  period = second / rng.between(10, 240)
  lateness = rng.between(period * 30 / 100, period * 45 / 100)
  strays = Strays { ..any_strays(edit rng, period), lateness, noise: period / 100 }
  var host = after_guess_or_statement(edit rng, period), settled = after_clean_stamps(period)
  delay = run_with_strays(edit host, period, strays).mean_delay() else panic("frames were shown")
  expect run_with_strays(edit settled, period, strays).mean_delay() is some(usual)
    and delay <= usual + strays.noise
}

test "a regular stray doesn't hide a new rate or phase" (seed: u32) {
  var rng = random.new(seed)
  period = second / rng.between(10, 120)
  before = [period, period / 2, 2 * period, period * 9 / 10, period * 4 / 3][rng.below(5)]
  strays = any_strays(edit rng, period)

  // README.md gives this limit: a gap that passes for the old period starts the count again.
  if ((before - period).abs() - strays.lateness).abs() <= before / 512 { return }

  var host = after_clean_stamps(before), settled = after_clean_stamps(period)
  host.next_refresh += rng.below(2) * rng.between(before / 10, before * 9 / 10)
  report = run_with_strays(edit host, period, strays)
  usual = run_with_strays(edit settled, period, strays)
  expect report.missed == usual.missed and (host.scheduler.period() - period).abs() <= period / 500

  // A rival may have taken a small stray for noise, and then the plans allow for that.
  expect report.mean_delay() is some(delay)
    and usual.mean_delay() is some(usual_delay)
    and delay <= usual_delay + strays.lateness
}
