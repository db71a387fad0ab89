// Displays that give a stray stamp at regular intervals.
import ./rig { Rig, ms, second }

test "a regular stray doesn't keep tasks from being woken just in time" {
  period = second / 60
  interval = each(4..=7)
  clean = each(0, 100)
  var rig = Rig(period)
  _ = rig.run(period, clean)
  if clean > 0 { rig.state_period(period, wait: 6 * ms) }
  for n in clean + 1..=1200 {
    stamp = n * period + if n % interval == 0 { 5 * ms } else { 0 }
    rig.report(stamp, stamp)
    if n == 200 { _ = rig.take_report() }
  }

  // Each stray has one frame start at once, so more of them mean more delay.
  report = rig.take_report()
  expect report.missed == 0
  expect report.mean_delay() is some(delay) and delay <= (if interval == 7 { 7 } else { 9 }) * ms
}
