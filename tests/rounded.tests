// Displays whose stamps come from a coarse clock.
import ./rig { Rig, ms, second, us }

fn expect_settled(edit rig: Rig, period: Int, tick: Int) {
  _ = rig.run(period, 1000, tick)
  report = rig.run(period, 10_000, tick)
  expect report.missed == 0
  expect report.mean_delay() is some(delay) and delay <= 5500 * us
  expect (rig.period() - period).abs() <= period / 500
}

test "rounded stamps cost a steady display no refresh, and little delay" {
  period = second / each(60, 72, 75, 90, 120, 144, 165)
  var rig = Rig(period)
  expect_settled(edit rig, period, each(ms, 100 * us))
}

test "nor do they after a change of rate" {
  tick = each(ms, 100 * us)
  var rig = Rig(second / 60)
  _ = rig.run(second / 60, 2005, tick)
  expect_settled(edit rig, second / 144, tick)
}

test "one jump in phase isn't taken for rounding" {
  var rig = Rig(7 * ms)
  for n in 1..=300 {
    report = rig.run(if n == 101 { 6 * ms } else { 7 * ms }, 1)
    expect rig.period() == 7 * ms and report.missed == Int(n == 101)
    if n > 200 { expect report.worst_delay == 4300 * us }
  }
}
