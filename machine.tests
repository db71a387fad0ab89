import ./tests/helpers/simulation { drag, exact_chain, machine_for, measure }
import ./tests/helpers/times { ms, us }

test "in a perfect world, the delay is the work and the margin, and the rest is background time" {
  var machine =
    machine_for(Panel { period: 10 * ms }, [Workload { least: ms }, Workload { least: 3 * ms }])
  before = machine.background_time
  totals = measure(edit machine, 100)
  expect totals.missed == 0 and totals.mean_delay() == 4200 * us and totals.worst_delay == 4200 * us
  expect machine.background_time - before == 600 * ms
}

test "another display can be put in between runs" {
  var machine = machine_for(Panel {})
  machine.display = Display(Panel { period: 10 * ms })
  expect measure(edit machine, 100).missed <= 8 and machine.scheduler.period() == 10 * ms
}

test "another scheduler can be put in while a task is running" {
  var machine = machine_for(Panel {}, [Workload { least: 20 * ms }])
  _ = measure(edit machine, each(0, 1))
  machine.scheduler = Scheduler(1, 16_666_667, margin: ms)
  _ = measure(edit machine, 100)
  expect measure(edit machine, 100).mean_delay() == 21 * ms
}

test "a machine can be made with a scheduler that has been used" {
  var machine = Machine(machine_for(Panel {}).scheduler, Panel {}, drag)
  expect measure(edit machine, 100).missed <= 8
}

test "a machine settles on whatever display and scheduler it's given between runs" (seed: u32) {
  var rng = random.new(seed)

  // Each has a time and a rate of its own, and may be stopped at any stage of a frame.
  var machines = List.filled_by(2, _ => {
    panel = Panel { period: rng.between(ms, 30 * ms), lost: rng.below(300) }
    var machine = Machine(Scheduler(3, panel.period), panel, exact_chain(), rng.below(1 << 32))
    _ = measure(edit machine, rng.below(60))
    machine
  })

  var machine = copy machines[0]
  if rng.below(2) == 0 { machine.display = machines[1].display }
  if rng.below(2) == 0 { machine.scheduler = machines[1].scheduler }
  machine.display.panel = Panel { period: 10 * ms }
  before = machine.now
  _ = measure(edit machine, 1)
  expect machine.now > before

  _ = measure(edit machine, 200)
  totals = measure(edit machine, 20)
  expect totals.shown == 20 and totals.worst_delay is some(delay) and delay < 4400 * us
}

// Making requests.

// It has drawn continuously at 100 Hz, and switched to on demand at 1000 ms.
fn resting_machine() -> Machine {
  var machine = Machine(Scheduler(3, 10 * ms), Panel { period: 10 * ms }, exact_chain())
  _ = measure(edit machine, 100)
  machine.scheduler.set_mode(machine.now, :on_demand)
  machine
}

test "a machine makes the requests that it's given, in any order, and rests between them" {
  var machine = resting_machine()
  for time in [1058 * ms, 1052 * ms, 1_056_500 * us, 1052 * ms, 2000 * ms] {
    machine.request_at(time)
  }

  before = machine.background_time
  totals = measure(edit machine, 10)
  expect (totals.shown, totals.missed, totals.idle) == (2, 0, 8)
  expect totals.worst_response == 13_500 * us and totals.mean_response() == 10_750 * us
  expect machine.background_time - before == 100 * ms - 8200 * us

  // The last one is kept for a later run.
  expect measure(edit machine, 100).shown == 1
}

test "a request at the moment of a wakeup is served by that frame" {
  var machine = resting_machine()
  machine.request_at(1052 * ms)
  machine.request_at(1_055_700 * us)
  expect measure(edit machine, 10).shown == 1
}

test "a request whose time has passed is made as the next run starts" {
  var machine = resting_machine()
  machine.request_at(0)
  expect measure(edit machine, 1).worst_response == 10 * ms
}

test "a machine acts on a switch or a request that was made between runs" {
  var machine = resting_machine()
  expect measure(edit machine, 5).idle == 5
  if each(true, false) {
    machine.scheduler.set_mode(machine.now, :continuous)
  } else {
    machine.scheduler.request(machine.now)
  }

  expect measure(edit machine, 1).worst_delay == 4300 * us
}

test "a scheduler call that's dated ahead of a machine moves its display, and request_at doesn't" {
  var machine =
    Machine(Scheduler(1, 10 * ms), Panel { period: 10 * ms }, [Workload { least: 9 * ms }])
  _ = measure(edit machine, 100)
  expect machine.now == 1000 * ms
  is_direct = each(true, false)
  if is_direct { machine.scheduler.request(1002 * ms) } else { machine.request_at(1002 * ms) }

  var times = List<Int>()
  machine.run(2, event => if event is :refreshed(refresh, _) { times.push(refresh.at) })
  expect times == if is_direct { [1012 * ms, 1022 * ms] } else { [1010 * ms, 1020 * ms] }
}
