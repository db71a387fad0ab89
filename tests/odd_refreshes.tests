// Refreshes that are lost, extra, repeated or very far apart.
import ./helpers/host { Host, counts, warmed_up }
import ./helpers/times { ms, second, us }

test "a refresh that's never reported isn't a miss, but makes its frame late" {
  var host = warmed_up()
  host.lose_refresh()
  report = host.report_at(1100 * ms)
  expect host.screens()[0] == (100, 1020 * ms) and host.frames[0].is_late
  expect host.delays()[0] == 14_300 * us
  expect counts(report) == (9, 0, 0) and report.late == 1
}

test "a frame waits for a sleeping display, and its input delay includes the sleep" {
  var host = warmed_up()
  host.next_refresh = 6000 * ms
  report = host.report_at(6010 * ms)
  expect host.screens() == [(100, 6000 * ms), (101, 6010 * ms)] and host.frames[0].is_late
  expect host.delays() == [4_994_300 * us, 4300 * us]
  expect counts(report) == (2, 0, 0) and report.late == 1
}

test "an extra refresh is ignored if it's under 50 us after the last, and is otherwise a miss" {
  var host = warmed_up()
  (gap, missed) = each((50 * us - 1, 0), (50 * us, 1))
  host.refresh(1000 * ms + gap, 1000 * ms + gap)
  host.next_refresh = 1010 * ms
  expect counts(host.report_at(1010 * ms)) == (1, missed, 0)
  expect host.screens() == [(100, 1010 * ms)] and host.delays() == [4300 * us]
}

test "a repeated report whose stamp is in the future counts as a miss" {
  var host = warmed_up()
  for now in [1010 * ms, 1_010_100 * us] {
    host.refresh(now, 1011 * ms)
    expect host.screens() == [(100, 1010 * ms)]
  }

  host.next_refresh = 1020 * ms
  report = host.report_at(1020 * ms)
  expect host.screens()[1] == (101, 1020 * ms) and host.delays()[1] == 4300 * us
  expect counts(report) == (2, 1, 0) and report.late == 0
}

test "a display that's slower than the longest period gets every frame, but each is late" {
  var host = Host(second)
  host.next_refresh = 0
  host.period = 2 * second
  _ = host.report_at(40 * second)
  expect host.screens().last() == (19, 40 * second)
  host.forget()

  report = host.report_at(60 * second)
  expect counts(report) == (10, 0, 0) and report.late == 10
  expect host.delays() == [2 * second; 10] and host.scheduler.period() == second
}
