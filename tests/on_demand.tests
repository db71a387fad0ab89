// Drawing on demand. The tasks take 0.3, 3 and 0.8 ms, and the display refreshes every 10.
import framesched { Mode }
import ./host { Host, counts, in_ms, ns, resting, warmed_up }

test "several requests at rest get one frame, just in time, and then the chain rests again" {
  var host = resting()
  expect host.is_resting_at(1052.0)
  for time in [1052.0, 1053.0, 1055.0] {
    host.request(time)
    expect not host.scheduler.is_resting()
  }

  before = copy host.scheduler
  expect host.scheduler.request(ns(1051.0)) fails :clock_went_back
  expect host.scheduler == before

  expect not host.is_resting_at(1059.9) and host.is_resting_at(1060.0)
  report = host.report_at(1100.0)
  expect host.wakeups == [1055.7, 1056.0, 1059.0] and host.screens() == [(100, 1060.0)]
  expect in_ms(report.worst_delay) == 4.3 and host.responses() == [8.0]
  expect counts(report) == (1, 0, 9)
}

test "a request that only just leaves time for the work starts it at once" {
  var host = resting()
  host.request(1055.8)
  expect counts(host.report_at(1100.0)) == (1, 0, 9)
  expect host.wakeups[0] == 1055.8 and host.screens() == [(100, 1060.0)]
  expect host.responses() == [4.2]
}

test "any number of requests after a frame has begun get one more" {
  var host = resting()
  for time in [1052.0, 1056.5, 1058.0] { host.request(time) }
  expect not host.is_resting_at(1060.0) and host.is_resting_at(1070.0)
  report = host.report_at(1100.0)
  expect host.screens() == [(100, 1060.0), (101, 1070.0)] and counts(report) == (2, 0, 8)
  expect in_ms(report.worst_response) == 13.5 and in_ms(report.mean_response()) == 10.75
}

test "requests during an overrun build no backlog" {
  var host = resting()
  host.runs[1] = 20.0
  for time in [1052.0, 1061.0, 1071.0, 1075.0] { host.request(time) }
  host.runs[1] = 3.0
  report = host.report_at(1100.0)
  expect host.screens() == [(100, 1080.0), (101, 1090.0)] and host.responses() == [28.0, 29.0]
  expect host.frames[0].is_late and counts(report) == (2, 2, 6) and report.late == 1
}

test "a frame that has begun outlasts a switch, and going to continuous isn't a request" {
  var host = warmed_up()
  host.set_mode(1007.0, :on_demand)
  host.set_mode(1052.0, :continuous)
  host.request(1083.0)
  report = host.report_at(1100.0)
  expect host.screens()
    == [(100, 1010.0), (101, 1060.0), (102, 1070.0), (103, 1080.0), (104, 1090.0), (105, 1100.0)]
  expect host.responses() == [none, none, none, none, 7.0, none] and counts(report) == (6, 0, 4)
  expect in_ms(report.worst_response) == 7.0 and in_ms(report.mean_response()) == 7.0
}

test "a new scheduler on demand wakes nothing without a request" {
  var host = Host()
  host.next_refresh = 10.0
  host.set_mode(0.0, :on_demand)
  expect host.scheduler.is_resting()
  expect counts(host.report_at(100.0)) == (0, 0, 9) and host.wakeups.is_empty()
}

test "a request before the first refresh waits for it" {
  var host = Host()
  host.next_refresh = 10.0
  host.set_mode(0.0, :on_demand)
  host.request(5.0)
  expect not host.scheduler.is_resting()
  expect counts(host.report_at(100.0)) == (1, 0, 8) and host.wakeups[0] == 10.0
  expect host.screens() == [(0, 20.0)] and host.responses() == [15.0]
}

test "a frame that hasn't begun outlasts a switch if a request is waiting" {
  var host = warmed_up()
  host.request(1001.0)
  host.set_mode(1002.0, :on_demand)
  expect counts(host.report_at(1100.0)) == (1, 0, 9) and host.screens() == [(100, 1010.0)]
}

test "a withdrawn frame leaves its refresh free for the next" {
  var host = resting()
  host.request(1002.0)
  host.run_until(1100.0)
  expect host.screens() == [(100, 1010.0)]
}

test "a rest doesn't let the tasks run twice for a refresh that was reported early" {
  var host = resting()
  host.runs = [0.0, 0.0, 0.0]
  for n in 0..20 { host.request(1001.0 + 10.0 * F64(n)) }

  // The last frame is aimed at 1200, and is ready at 1199.8.
  host.refresh(1199.85, 1199.85)
  expect host.screens().last() == (119, 1199.85) and host.scheduler.is_resting()
  host.request(1199.9)
  expect host.scheduler.pick(ns(1199.9)) == :background_until(ns(1209.8))
}

test "switching to the mode in force has no effect" {
  mode = each(Mode.all)
  var host = warmed_up()
  host.set_mode(1000.0, mode)
  if each(true, false) { host.request(1001.0) }
  time = each(1002.0, 1007.0, 1009.9)
  host.run_until(time)
  _ = host.scheduler.pick(ns(time))
  before = copy host.scheduler
  host.scheduler.set_mode(ns(time), mode)
  expect host.scheduler == before
}

test "a switch from the past is refused, and changes nothing" {
  var host = if each(true, false) { resting() } else { warmed_up() }
  before = copy host.scheduler
  expect host.scheduler.set_mode(ns(999.0), each(Mode.all)) fails :clock_went_back
  expect host.scheduler == before
}

// Idle refreshes at the end of a rest.

test "a request that's too late for the next refresh doesn't make it a miss" {
  var host = resting()
  host.request(1057.0)
  report = host.report_at(1100.0)
  expect host.wakeups[0] == 1065.7 and host.screens() == [(100, 1070.0)]
  expect host.responses() == [13.0] and counts(report) == (1, 0, 9) and report.late == 0
}

test "a refresh that's stamped by the end of the rest is idle, though it's reported after" {
  var host = resting()
  host.run_until(1050.0)
  host.next_refresh = 1080.0
  host.request(each(1070.0, 1071.0))
  host.refresh(1072.0, 1060.0)
  host.refresh(1072.0, 1070.0)
  host.next_refresh = 1080.0
  expect counts(host.report_at(1100.0)) == (1, 0, 9) and host.screens() == [(100, 1080.0)]
}

test "a refresh that's reported late doesn't use up the one that may be passed over" {
  var host = resting()
  host.run_until(1040.0)
  host.next_refresh = 1060.0
  host.request(1057.0)
  host.refresh(1058.0, 1050.0)
  host.next_refresh = 1060.0
  expect counts(host.report_at(1100.0)) == (1, 0, 9) and host.screens() == [(100, 1070.0)]
}

test "an overrun after a rest is a miss, even if the frame moves on before it's reported" {
  var host = resting()
  host.runs[1] = 4.1
  host.request(1052.0)

  // The last task is woken at 1060.1, and is told 1070.
  host.refresh(1060.2, 1060.0)
  expect counts(host.report_at(1100.0)) == (1, 1, 8) and host.screens() == [(100, 1070.0)]
}

test "a slow chain passes over only one refresh as idle, and none without a rest" {
  var host = warmed_up()
  host.runs[1] = 23.0
  host.run_until(1990.0)
  host.set_mode(1991.0, :on_demand)
  _ = host.report_at(2100.0)
  host.request(2101.0)
  expect counts(host.report_at(2110.0)) == (0, 0, 1)
  host.request(2111.0)
  expect counts(host.report_at(2130.0)) == (1, 1, 0)
  expect counts(host.report_at(2160.0)) == (1, 2, 0)
}

// After 1000 the display refreshes every 100, up to 3000, and then every 10.
fn speeding_up() -> Host {
  var host = resting()
  host.next_refresh = 1100.0
  host.period = 100.0
  host.run_until(2900.0)
  host.period = 10.0
  host.run_until(3000.0)
  expect host.scheduler.period() == ns(100.0)
  host
}

test "the rate is followed at rest, and a frame is planned again when it changes" {
  var host = speeding_up()
  host.request(3001.0)
  expect counts(host.scheduler.report) == (0, 0, 20)
  host.run_until(3010.0)
  expect counts(host.scheduler.report) == (0, 0, 21)
  report = host.report_at(3090.0)
  expect host.screens() == [(100, 3090.0)] and counts(report) == (1, 7, 21)
  expect in_ms(report.worst_delay) == 4.3 and host.responses() == [89.0]
}

test "a refresh that the frame was aimed past is idle, though it brings a faster rate" {
  var host = speeding_up()
  host.request(3077.0)
  expect counts(host.report_at(3090.0)) == (1, 0, 28) and host.screens() == [(100, 3090.0)]
}

test "so is one that brings a slower rate" {
  var host = resting()
  host.next_refresh = 1100.0
  host.period = 100.0
  host.request(1797.0)
  expect counts(host.report_at(1900.0)) == (1, 0, 8) and host.screens() == [(100, 1900.0)]
}

test "a frame that's planned again before the first refresh after its rest can miss that one" {
  var host = speeding_up()
  host.run_until(3070.0)
  host.next_refresh = 3090.0
  host.request(3081.0)
  host.runs[1] = 9.0
  host.refresh(3082.0, 3080.0)
  host.next_refresh = 3090.0
  expect counts(host.report_at(3100.0)) == (1, 1, 28) and host.screens() == [(100, 3100.0)]
}

test "the very first refresh may be the first after a rest, and then the second is a miss" {
  var host = Host()
  host.next_refresh = 10.0
  host.period = 2.0
  host.set_mode(0.0, :on_demand)
  host.request(5.0)
  expect counts(host.report_at(12.0)) == (0, 1, 0)
}

// A host that turns the display's interrupt off.

// No refresh is reported between 1000 and `time`.
fn asleep_until(time: F64) -> Host {
  var host = resting()
  host.next_refresh = time
  host
}

test "after a long sleep the tasks start at once, until a stamp falls on a predicted refresh" {
  var host = asleep_until(6060.0)
  host.request(6052.0)
  host.request(6062.0)
  host.run_until(6100.0)
  expect host.wakeups == [6052.0, 6052.3, 6055.3, 6065.7, 6066.0, 6069.0]
  expect host.screens() == [(100, 6060.0), (101, 6070.0)]
  expect in_ms(host.frames[0].shown_at - host.frames[0].input_at) == 8.0
}

test "a display that wakes with a new phase gets every frame, and just in time once it's taken up" {
  var host = asleep_until(6057.0)
  host.set_mode(6052.0, :continuous)
  if each(true, false) {
    host.request(6052.0)
    host.request(6062.0)
  }

  expect counts(host.report_at(6127.0)) == (8, 0, 0)
  report = host.report_at(6227.0)
  expect counts(report) == (10, 0, 0) and in_ms(report.worst_delay) == 4.3
}

test "the rhythm is only in doubt if the last stamp is over 8 periods old" {
  var host = asleep_until(1090.0)
  (time, first_wakeup) = each((1080.0, 1085.7), (1080.000001, 1080.000001))
  host.request(time)
  host.run_until(1090.0)
  expect host.wakeups[0] == first_wakeup and host.screens() == [(100, 1090.0)]
}

test "the doubt outlasts a stray stamp and another rest" {
  var host = asleep_until(6057.0)
  host.request(6052.0)
  expect host.is_resting_at(6058.0)
  host.request(6058.0)
  expect counts(host.report_at(6067.0)) == (2, 0, 0) and host.wakeups[3] == 6058.0
}

test "a frame that was planned in doubt keeps its wakeups when the doubt ends" {
  var host = asleep_until(6060.0)
  host.request(6059.9)
  expect counts(host.report_at(6070.0)) == (1, 0, 1) and host.wakeups == [6059.9, 6060.2, 6063.2]
}

test "a sleep puts nothing in doubt for a chain that never rested" {
  var host = warmed_up()
  host.next_refresh = 6057.0
  host.request(6052.0)
  host.run_until(6066.0)
  expect host.wakeups[3] == 6065.7
}

// A frame is requested every 500, and the interrupt stays on for `extra` refreshes after each.
fn blinking(frames: Int, extra: Int) -> Host {
  var host = resting()
  for n in 1..=frames {
    time = 1000.0 + 500.0 * F64(n)
    host.next_refresh = time + 10.0
    host.request(time + 2.0)
    expect counts(host.report_at(time + 10.0 * F64(1 + extra))) == (1, 0, extra)
  }

  host
}

test "one more stamp after each frame keeps the rate, however evenly the frames are spaced" {
  expect blinking(40, extra: 1).scheduler.period() == ns(10.0)
}

// README.md gives these two as limits.
test "without it, 8 evenly spaced frames pass for a slow display" {
  var host = blinking(8, extra: 0)
  expect host.scheduler.period() == ns(500.0)
  host.next_refresh = 5110.0
  host.request(5102.0)
  expect counts(host.report_at(5190.0)) == (1, 7, 1) and host.scheduler.period() == ns(10.0)
}

test "one stamp before the end of a long rest leaves no doubt, even at a new phase" {
  var host = asleep_until(6057.0)
  host.request(6058.0)
  expect counts(host.report_at(6077.0)) == (1, 1, 1) and host.wakeups[0] == 6065.7
}
