// Drawing on demand. A Host's tasks take 0.3, 3 and 0.8 ms, and its display's period is 10 ms.
import framesched { Frame, Mode, Scheduler }
import random
import framesched/display { Panel }
import framesched/machine { Event, Machine }
import ./helpers/host { Host, counts, resting, warmed_up }
import ./helpers/simulation { drag, machine_for, record, request_at_random }
import ./helpers/times { ms, us }

test "several requests at rest get one frame, just in time, and then the chain rests again" {
  var host = resting()
  expect host.is_resting_at(1052 * ms)
  for time in [1052 * ms, 1053 * ms, 1055 * ms] {
    host.request(time)
    expect not host.scheduler.is_resting()
  }

  before = copy host.scheduler
  expect host.scheduler.request(1051 * ms) fails :clock_went_back
  expect host.scheduler == before

  expect not host.is_resting_at(1_059_900 * us) and host.is_resting_at(1060 * ms)
  report = host.report_at(1100 * ms)
  expect host.wakeups == [1_055_700 * us, 1056 * ms, 1059 * ms]
    and host.screens() == [(100, 1060 * ms)]
  expect report.worst_delay == 4300 * us and host.responses() == [8 * ms]
  expect counts(report) == (1, 0, 9)
}

test "a request that only just leaves time for the work starts it at once" {
  var host = resting()
  host.request(1_055_800 * us)
  expect counts(host.report_at(1100 * ms)) == (1, 0, 9)
  expect host.wakeups[0] == 1_055_800 * us and host.screens() == [(100, 1060 * ms)]
  expect host.responses() == [4200 * us]
}

test "any number of requests after a frame has begun get one more" {
  var host = resting()
  for time in [1052 * ms, 1_056_500 * us, 1058 * ms] { host.request(time) }
  expect not host.is_resting_at(1060 * ms) and host.is_resting_at(1070 * ms)
  report = host.report_at(1100 * ms)
  expect host.screens() == [(100, 1060 * ms), (101, 1070 * ms)] and counts(report) == (2, 0, 8)
  expect report.worst_response == 13_500 * us and report.mean_response() == 10_750 * us
}

test "requests during an overrun build no backlog" {
  var host = resting()
  host.runs[1] = 20 * ms
  for time in [1052 * ms, 1061 * ms, 1071 * ms, 1075 * ms] { host.request(time) }
  host.runs[1] = 3 * ms
  report = host.report_at(1100 * ms)
  expect host.screens() == [(100, 1080 * ms), (101, 1090 * ms)]
    and host.responses() == [28 * ms, 29 * ms]
  expect host.frames[0].is_late and counts(report) == (2, 2, 6) and report.late == 1
}

test "a frame that has begun outlasts a switch, and going to continuous isn't a request" {
  var host = warmed_up()
  host.set_mode(1007 * ms, :on_demand)
  host.set_mode(1052 * ms, :continuous)
  host.request(1083 * ms)
  report = host.report_at(1100 * ms)
  expect host.screens() == [
    (100, 1010 * ms),
    (101, 1060 * ms),
    (102, 1070 * ms),
    (103, 1080 * ms),
    (104, 1090 * ms),
    (105, 1100 * ms),
  ]
  expect host.responses() == [none, none, none, none, 7 * ms, none] and counts(report) == (6, 0, 4)
  expect report.worst_response == 7 * ms and report.mean_response() == 7 * ms
}

test "the worst and the mean response leave out frames that served no request" {
  var host = Host.driving(Scheduler(1, 10 * ms), [4 * ms])
  host.run_until(300 * ms)
  expect host.scheduler.report.worst_response is none
    and host.scheduler.report.mean_response() is none
  host.request(300 * ms + 1)
  host.request(340 * ms + 2)

  // The mean is rounded down.
  totals = host.report_at(380 * ms)
  expect totals.worst_response == 10 * ms - 1 and totals.mean_response() == 10 * ms - 2
  expect host.scheduler.report.worst_response is none
    and host.scheduler.report.mean_response() is none
}

test "a new scheduler on demand wakes nothing without a request" {
  var host = Host()
  host.set_mode(0, :on_demand)
  expect host.scheduler.is_resting()
  expect counts(host.report_at(100 * ms)) == (0, 0, 9) and host.wakeups.is_empty()
}

test "a request before the first refresh waits for it" {
  var host = Host()
  host.set_mode(0, :on_demand)
  host.request(5 * ms)
  expect not host.scheduler.is_resting()
  expect counts(host.report_at(100 * ms)) == (1, 0, 8) and host.wakeups[0] == 10 * ms
  expect host.screens() == [(0, 20 * ms)] and host.responses() == [15 * ms]
}

test "a frame that hasn't begun outlasts a switch if a request is waiting" {
  var host = warmed_up()
  host.request(1001 * ms)
  host.set_mode(1002 * ms, :on_demand)
  expect counts(host.report_at(1100 * ms)) == (1, 0, 9) and host.screens() == [(100, 1010 * ms)]
}

test "a withdrawn frame leaves its refresh free for the next" {
  var host = resting()
  host.request(1002 * ms)
  host.run_until(1100 * ms)
  expect host.screens() == [(100, 1010 * ms)]
}

test "a rest doesn't let the tasks run twice for a refresh that was reported early" {
  var host = resting()
  host.runs = [0, 0, 0]
  for n in 0..20 { host.request(1001 * ms + n * 10 * ms) }

  // The last frame is aimed at 1200, and is ready at 1199.8.
  host.refresh(1_199_850 * us, 1_199_850 * us)
  expect host.screens().last() == (119, 1_199_850 * us) and host.scheduler.is_resting()
  host.request(1_199_900 * us)
  expect host.scheduler.pick(1_199_900 * us) == :background_until(1_209_800 * us)
}

test "switching to the mode in force has no effect" {
  mode = each(Mode.all)
  var host = warmed_up()
  host.set_mode(1000 * ms, mode)
  if each(true, false) { host.request(1001 * ms) }
  time = each(1002 * ms, 1007 * ms, 1_009_900 * us)
  host.run_until(time)
  _ = host.scheduler.pick(time)
  before = copy host.scheduler
  host.scheduler.set_mode(time, mode)
  expect host.scheduler == before
}

test "a switch from the past is refused, and changes nothing" {
  var host = if each(true, false) { resting() } else { warmed_up() }
  before = copy host.scheduler
  expect host.scheduler.set_mode(999 * ms, each(Mode.all)) fails :clock_went_back
  expect host.scheduler == before
}

// Idle refreshes at the end of a rest.

test "a request that's too late for the next refresh doesn't make it a miss" {
  var host = resting()
  host.request(1057 * ms)
  report = host.report_at(1100 * ms)
  expect host.wakeups[0] == 1_065_700 * us and host.screens() == [(100, 1070 * ms)]
  expect host.responses() == [13 * ms] and counts(report) == (1, 0, 9) and report.late == 0
}

test "a refresh that's stamped by the end of the rest is idle, though it's reported after" {
  var host = resting()
  host.run_until(1050 * ms)
  host.next_refresh = 1080 * ms
  host.request(each(1070 * ms, 1071 * ms))
  host.refresh(1072 * ms, 1060 * ms)
  host.refresh(1072 * ms, 1070 * ms)
  host.next_refresh = 1080 * ms
  expect counts(host.report_at(1100 * ms)) == (1, 0, 9) and host.screens() == [(100, 1080 * ms)]
}

test "a refresh that's reported late doesn't use up the one that may be passed over" {
  var host = resting()
  host.run_until(1040 * ms)
  host.next_refresh = 1060 * ms
  host.request(1057 * ms)
  host.refresh(1058 * ms, 1050 * ms)
  host.next_refresh = 1060 * ms
  expect counts(host.report_at(1100 * ms)) == (1, 0, 9) and host.screens() == [(100, 1070 * ms)]
}

test "an overrun after a rest is a miss, even if the frame moves on before it's reported" {
  var host = resting()
  host.runs[1] = 4100 * us
  host.request(1052 * ms)

  // The last task is woken at 1060.1, and is told 1070.
  host.refresh(1_060_200 * us, 1060 * ms)
  expect counts(host.report_at(1100 * ms)) == (1, 1, 8) and host.screens() == [(100, 1070 * ms)]
}

test "a slow chain passes over only one refresh as idle, and none without a rest" {
  var host = warmed_up()
  host.runs[1] = 23 * ms
  host.run_until(1990 * ms)
  host.set_mode(1991 * ms, :on_demand)
  _ = host.report_at(2100 * ms)
  host.request(2101 * ms)
  expect counts(host.report_at(2110 * ms)) == (0, 0, 1)
  host.request(2111 * ms)
  expect counts(host.report_at(2130 * ms)) == (1, 1, 0)
  expect counts(host.report_at(2160 * ms)) == (1, 2, 0)
}

// After 1000 the display refreshes every 100, up to 3000, and then every 10.
fn resting_at_last_slow_refresh() -> Host {
  var host = resting()
  host.next_refresh = 1100 * ms
  host.period = 100 * ms
  host.run_until(2900 * ms)
  host.period = 10 * ms
  host.run_until(3000 * ms)
  expect host.scheduler.period() == 100 * ms
  host
}

test "the rate is followed at rest, and a frame is planned again when it changes" {
  var host = resting_at_last_slow_refresh()
  host.request(3001 * ms)
  expect counts(host.scheduler.report) == (0, 0, 20)
  host.run_until(3010 * ms)
  expect counts(host.scheduler.report) == (0, 0, 21)
  report = host.report_at(3090 * ms)
  expect host.screens() == [(100, 3090 * ms)] and counts(report) == (1, 7, 21)
  expect report.worst_delay == 4300 * us and host.responses() == [89 * ms]
}

test "a refresh that the frame was aimed past is idle, though it brings a faster rate" {
  var host = resting_at_last_slow_refresh()
  host.request(3077 * ms)
  expect counts(host.report_at(3090 * ms)) == (1, 0, 28) and host.screens() == [(100, 3090 * ms)]
}

test "a refresh that the frame was aimed past is idle, though it brings a slower rate" {
  var host = resting()
  host.next_refresh = 1100 * ms
  host.period = 100 * ms
  host.request(1797 * ms)
  expect counts(host.report_at(1900 * ms)) == (1, 0, 8) and host.screens() == [(100, 1900 * ms)]
}

test "a frame that's planned again before the first refresh after its rest can miss that one" {
  var host = resting_at_last_slow_refresh()
  host.run_until(3070 * ms)
  host.next_refresh = 3090 * ms
  host.request(3081 * ms)
  host.runs[1] = 9 * ms
  host.refresh(3082 * ms, 3080 * ms)
  host.next_refresh = 3090 * ms
  expect counts(host.report_at(3100 * ms)) == (1, 1, 28) and host.screens() == [(100, 3100 * ms)]
}

test "the very first refresh may be the first after a rest, and then the second is a miss" {
  var host = Host()
  host.period = 2 * ms
  host.set_mode(0, :on_demand)
  host.request(5 * ms)
  expect counts(host.report_at(12 * ms)) == (0, 1, 0)
}

// A host that turns the display's interrupt off.

// No refresh is reported between 1000 and `time`.
fn asleep_until(time: Int) -> Host {
  var host = resting()
  host.next_refresh = time
  host
}

test "after a long sleep the tasks start at once, until a stamp falls on a predicted refresh" {
  var host = asleep_until(6060 * ms)
  host.request(6052 * ms)
  host.request(6062 * ms)
  host.run_until(6100 * ms)
  expect host.wakeups
    == [6052 * ms, 6_052_300 * us, 6_055_300 * us, 6_065_700 * us, 6066 * ms, 6069 * ms]
  expect host.screens() == [(100, 6060 * ms), (101, 6070 * ms)]
  expect host.delays()[0] == 8 * ms
}

test "a display that wakes with a new phase gets every frame, and just in time once it's taken up" {
  var host = asleep_until(6057 * ms)
  host.set_mode(6052 * ms, :continuous)
  if each(true, false) {
    host.request(6052 * ms)
    host.request(6062 * ms)
  }

  expect counts(host.report_at(6127 * ms)) == (8, 0, 0)
  report = host.report_at(6227 * ms)
  expect counts(report) == (10, 0, 0) and report.worst_delay == 4300 * us
}

test "the rhythm is only in doubt if the last stamp is over 8 periods old" {
  var host = asleep_until(1090 * ms)
  (time, first_wakeup) = each((1080 * ms, 1_085_700 * us), (1080 * ms + 1, 1080 * ms + 1))
  host.request(time)
  host.run_until(1090 * ms)
  expect host.wakeups[0] == first_wakeup and host.screens() == [(100, 1090 * ms)]
}

test "the doubt from a long sleep outlasts a stray stamp and another rest" {
  var host = asleep_until(6057 * ms)
  host.request(6052 * ms)
  expect host.is_resting_at(6058 * ms)
  host.request(6058 * ms)
  expect counts(host.report_at(6067 * ms)) == (2, 0, 0) and host.wakeups[3] == 6058 * ms
}

test "a frame that was planned in doubt keeps its wakeups when the doubt ends" {
  var host = asleep_until(6060 * ms)
  host.request(6_059_900 * us)
  expect counts(host.report_at(6070 * ms)) == (1, 0, 1)
    and host.wakeups == [6_059_900 * us, 6_060_200 * us, 6_063_200 * us]
}

test "a sleep puts nothing in doubt for a chain that never rested" {
  var host = warmed_up()
  host.next_refresh = 6057 * ms
  host.request(6052 * ms)
  host.run_until(6066 * ms)
  expect host.wakeups[3] == 6_065_700 * us
}

// A frame is requested every 500, and the interrupt stays on for `extra` refreshes after each.
fn blinking(frames: Int, extra: Int) -> Host {
  var host = resting()
  for n in 1..=frames {
    time = 1000 * ms + n * 500 * ms
    host.next_refresh = time + 10 * ms
    host.request(time + 2 * ms)
    expect counts(host.report_at(time + (1 + extra) * 10 * ms)) == (1, 0, extra)
  }

  host
}

test "one more stamp after each frame keeps the rate, however evenly the frames are spaced" {
  expect blinking(40, extra: 1).scheduler.period() == 10 * ms
}

// README.md gives these two as limits.
test "with the interrupt off between them, 8 evenly spaced frames pass for a slow display" {
  var host = blinking(8, extra: 0)
  expect host.scheduler.period() == 500 * ms
  host.next_refresh = 5110 * ms
  host.request(5102 * ms)
  expect counts(host.report_at(5190 * ms)) == (1, 7, 1) and host.scheduler.period() == 10 * ms
}

test "one stamp before the end of a long rest leaves no doubt, even at a new phase" {
  var host = asleep_until(6057 * ms)
  host.request(6058 * ms)
  expect counts(host.report_at(6077 * ms)) == (1, 1, 1) and host.wakeups[0] == 6_065_700 * us
}

// On the simulated machine, with requests at random times.

test "requests change no wakeup and no frame of a chain that draws continuously" (seed: u32) {
  var rng = random.new(seed)
  panel = Panel { period: rng.between(3 * ms, 30 * ms), noise: 200 * us, lost: 50, strays: 50 }
  var machine = machine_for(panel, drag, seed)
  var left_alone = copy machine
  _ = request_at_random(edit machine, edit rng, 100)
  events = record(edit machine, 100).map(event => match event {
    :refreshed(refresh, some(frame)) =>
      Event.refreshed(refresh, Frame { ..frame, response_time: none })
    else => event
  })

  expect events == record(edit left_alone, 100)
}

test "on demand, each request is served by the next frame to begin, and no other is drawn" (
  seed: u32,
) {
  var rng = random.new(seed)
  period = rng.between(3 * ms, 30 * ms)
  panel = Panel { period, noise: rng.below(period / 20), report_delay: rng.below(period / 4) }
  var machine = Machine(Scheduler(3, period), Panel { ..panel, lost: rng.below(50) }, drag, seed)
  machine.preempt_delay = rng.below(period / 10)
  machine.scheduler.set_mode(0, :on_demand)
  var unserved = request_at_random(edit machine, edit rng, 200).sorted(), earliest = 0
  for event in record(edit machine, 240) {
    if event is :woke(now, wakeup) and wakeup.stage == 0 {
      expect unserved.first() is some(time) and time <= now
      earliest = unserved[0]
      unserved.retain(time => time > now)
    }

    if event is :refreshed(_, some(frame)) {
      expect frame.response_time == frame.shown_at - earliest
    }
  }

  expect unserved.is_empty() and machine.scheduler.is_resting()
}
