// Changes of rate that the host doesn't state, and first guesses that are wrong.
import random
import ../display { Panel }
import ../framesched { Frame, Scheduler, Span, Time }
import ../machine { Event, Machine, Workload }
import ./helpers/host { Host }
import ./helpers/simulation { exact_chain, machine_for, measure, record, screens }
import ./helpers/times { any_period, may_pass_for_drift, ms, second, us }

// On a clean display.

const rates = [1, 10, 24, 30, 48, 60, 90, 120, 144]

// What's shown at 300 refreshes that follow 100 at another rate. Refresh 1 is at index 0.
fn after_change(old_rate: Int, new_rate: Int, drawing: Span = 3 * ms) -> List<Frame?> {
  period = second / old_rate
  var machine = Machine(Scheduler(3, period), Panel { period }, exact_chain(drawing))
  _ = measure(edit machine, 100)
  machine.display.panel.period = second / new_rate
  screens(record(edit machine, 300))
}

test "after a change between usual rates, each refresh from the 9th shows a new frame" {
  shown = after_change(each(rates), each(rates))
  expect shown[8..].count(frame => frame is none) == 0
}

test "after a change between usual rates, the delay is the work and the margin from the 30th" {
  for screen in after_change(each(rates), each(rates))[29..] {
    expect screen is some(frame) and (frame.shown_at - frame.input_at - 4300 * us).abs() <= us
  }
}

test "a chain that needs two of the new refreshes gets every other one" {
  shown = after_change(1, 120, drawing: 10 * ms)
  expect shown[..10].any(frame => frame is not none)
  for i in 8..299 { expect shown[i] is not none or shown[i + 1] is not none }
}

test "a display that slows from 120 Hz to 10 Hz misses nothing" {
  expect after_change(120, 10).all(frame => frame is not none)
}

test "a display that rests at 1 Hz is followed, though its clock is 20 parts in a million slow" {
  var host = Host.driving(Scheduler(1, 8_333_500), [4 * ms])
  _ = host.run(8_333_500, 30)
  _ = host.run(1_000_020_000, 30)
  totals = host.run(1_000_020_000, 30)
  expect totals.mean_delay() == 4200 * us and totals.late == 0
}

test "a change that's small enough to pass for drift costs a short chain at most 8" {
  period = second / each(2, 10, 60, 144)
  var machine = Machine(Scheduler(3, period), Panel { period }, exact_chain())
  _ = measure(edit machine, 100)
  machine.display.panel.period = period + period * each(-8..=8) / 2000
  expect measure(edit machine, 500).missed <= 8
}

// The change comes at any moment, so it finds the frame in hand at any stage. The chain may fit the
// new period, or need several.
fn expect_changes_taken_up(seed: u32) {
  var rng = random.new(seed)
  for _ in 0..20 {
    before = any_period(edit rng)
    after = any_period(edit rng)

    // What a fit of any age follows as drift has no one refresh at which it's taken up.
    if may_pass_for_drift(before, after, age: 40) { continue }

    margin = rng.between(1, after / 10)
    work = rng.between(3, if rng.below(2) == 0 { after - margin } else { 6 * after })
    input = rng.between(1, work - 2)
    drawing = rng.between(1, work - input - 1)
    runs = [input, drawing, work - input - drawing]
    workloads = runs.map(least => Workload { least })
    var machine = Machine(Scheduler(3, before, margin), Panel { period: before }, workloads)
    age = rng.between(8, 40)
    var events = record(edit machine, age)

    // The first new refresh may come at any phase of the old ones, short of passing for one.
    phase = rng.between(before / 100, before - before / 100)
    machine.display.panel.period = if phase >= 100 * us and rng.below(2) == 0 {
      phase
    } else {
      after
    }

    events.append(record(edit machine, 1))
    machine.display.panel.period = after
    events.append(record(edit machine, 7))

    if may_pass_for_drift(before, after, age) and not machine.scheduler.has_new_rate() { continue }
    expect machine.scheduler.period() == after

    taken_up_at = machine.now
    events.append(record(edit machine, 40))
    expect_no_refresh_wasted(events, runs, taken_up_at)
  }
}

test "once a new rate is taken up, each frame gets the first refresh that its work allows" (
  seed: u32,
) {
  expect_changes_taken_up(seed)
}

test "a change of 0.41% may pass for drift after 11 refreshes" {
  expect_changes_taken_up(3_615_293_810)
}

// Also expects each frame's tasks to run once and in order, with no frame started behind it.
fn expect_no_refresh_wasted(events: [Event], runs: [Int], from: Time) {
  // `ready_at` is when the frame in hand would be finished if it never waited after `from`.
  var number = 0, woken = 0, finished = 0, ready_at = from + runs.sum()
  for event in events {
    match event {
      :woke(now, wakeup) => {
        expect (wakeup.frame, wakeup.stage) == (number, woken) and finished == woken
        if now <= from {
          ready_at = max(now + runs[woken], from) + runs[woken + 1..].sum()
        }

        woken += 1
      }
      :finished(_, _) => finished += 1
      :refreshed(refresh, shown) => if shown is some(frame) {
        expect frame.number == number and finished == runs.size
        number += 1
        woken = 0
        finished = 0
        ready_at = max(refresh.at, from) + runs.sum()
      } else {
        expect refresh.at < ready_at
      }
    }
  }
}

// With noisy, stray or lost stamps.

test "a change of rate costs a few refreshes" {
  var machine = machine_for(Panel { noise: 100 * us })
  machine.display.panel.period = 1000 * ms / each(24, 30, 50, 90, 120, 144)
  expect measure(edit machine, 30).missed <= 8
  totals = measure(edit machine, 200)
  expect totals.missed == 0 and totals.mean_delay() is some(delay) and delay < 6 * ms
}

test "noisy stamps don't hide that a resting display has sped up" {
  period = second / each(2, 10, 30)
  panel = Panel { period, noise: 200 * us, report_delay: 30 * us }
  var machine = Machine(Scheduler(3, period), panel, exact_chain(), seed: each(0..5))
  _ = measure(edit machine, 100)
  machine.display.panel.period = second / 120
  expect measure(edit machine, 200).missed <= 8
}

test "a noisy display that goes from 60 to 90 Hz gets every frame, whatever its new phase" {
  var machine = machine_for(Panel { noise: ms })
  machine.display.panel.period = each(3..=19) * ms
  _ = measure(edit machine, 1)
  machine.display.panel.period = second / 90
  _ = measure(edit machine, 60)
  expect measure(edit machine, 300).missed == 0
}

// Rates in a simple ratio are the hardest to tell apart, since the new refreshes keep falling at
// the same few points among the old ones. The noise may change too.
test "a noisy display's new rate is found, at any phase and in any simple ratio" (seed: u32) {
  var rng = random.new(seed)
  for _ in 0..20 {
    before = second / rng.between(24, 240)
    after = before * rng.between(1, 5) / rng.between(1, 5)
    shortest = min(before, after)
    panel = Panel { period: before, noise: rng.below(before / 8) }
    workloads = [Workload { least: shortest / 4 }]
    var machine = Machine(Scheduler(1, before), panel, workloads, rng.below(1 << 32))
    _ = measure(edit machine, 40)
    machine.display.panel.period = rng.between(before, 2 * before)
    _ = measure(edit machine, 1)
    machine.display.panel = Panel { period: after, noise: rng.below(shortest / 12) }
    _ = measure(edit machine, 60)

    // Noise alone costs a refresh now and then. A wrong rate costs a steady share of them.
    expect measure(edit machine, 60).missed <= 3
    expect (machine.scheduler.period() - after).abs() <= after / 100
  }
}

test "a stamp that was lost before a change of rate doesn't add to its cost" {
  period = second / 60
  var machine = Machine(Scheduler(3, period), Panel { period }, exact_chain(drawing: 18_600 * us))
  _ = measure(edit machine, 100)
  machine.display.panel.lost = 1000
  _ = measure(edit machine, 1)
  machine.display.panel.lost = 0
  _ = measure(edit machine, 4)
  machine.display.panel.period = second / 50
  expect measure(edit machine, 200).missed <= 8
}

test "odd stamps that are over before a change of rate don't add to its cost" (seed: u32) {
  var rng = random.new(seed)
  for _ in 0..20 {
    before = any_period(edit rng)
    after = if rng.below(2) == 0 { any_period(edit rng) } else { rng.between(before / 2, before) }

    // A stray that's small enough to pass for noise widens the band that's followed as drift.
    if after < 100 * us or (after - before).abs() <= before / 100 { continue }

    margin = rng.between(1, after / 10)
    workloads = [Workload { least: (after - margin) >> rng.below(2) }]
    panel = Panel { period: before }
    var machine = Machine(Scheduler(1, before, margin), panel, workloads, rng.below(1 << 32))
    _ = measure(edit machine, 40)
    machine.display.panel = Panel { ..panel, lost: rng.below(1000), strays: rng.below(1000) }
    _ = measure(edit machine, rng.between(1, 3))

    // Two good stamps show that the old rate still holds.
    machine.display.panel = panel
    _ = measure(edit machine, rng.between(2, 10))
    machine.display.panel.period = after
    _ = measure(edit machine, 8)
    expect machine.scheduler.period() == after
    expect measure(edit machine, 40).missed == 0
  }
}

// A wrong first guess.

test "a slow first guess doesn't hold back the first frame" {
  var machine = Machine(Scheduler(3, second), Panel { period: second / 120 }, exact_chain())
  events = record(edit machine, 301)
  shown = screens(events)
  expect shown[..8].all(frame => frame is none)
  expect shown[8] is some(first) and first.number == 0 and not first.is_late
  expect shown[9..].all(frame => frame is not none)
  for stage in 0..3 {
    expect events.count(event => event is :woke(_, w) and (w.frame, w.stage) == (0, stage)) == 1
  }
}

test "after any first guess, each refresh from the 9th shows a new frame" (seed: u32) {
  var rng = random.new(seed)
  period = any_period(edit rng)
  margin = rng.between(1, period / 10)
  workloads = [Workload { least: rng.between(0, period - margin) }]
  var machine = Machine(Scheduler(1, any_period(edit rng), margin), Panel { period }, workloads)
  _ = measure(edit machine, 9)
  expect measure(edit machine, 40).missed == 0
}

// The simulated display can't show this, since its periods have the same limits as the scheduler's.
test "any rate from 1 to 240 Hz is followed exactly, by a clock that's up to 1% out" (seed: u32) {
  var rng = random.new(seed)
  hertz = rng.between(1, 240 >> rng.below(8))
  step = second / hertz * rng.between(990_000, 1_010_000) / 1_000_000
  var host = Host.driving(Scheduler(1, 10 * ms), [4 * ms])
  _ = host.run(step, 30)
  expect host.scheduler.period() == step
}

// A change soon after a first guess or a statement.

test "a wrong first guess doesn't spoil a change after it has been corrected" {
  var host = Host(second / 60, work: 12 * ms)
  _ = host.run(second / 75, 22)
  expect host.run(second / 72, 300).missed <= 8
}

test "on a fast display, a wrong first guess doesn't spoil a change after it has been corrected" {
  var host = Host(second / 165)
  _ = host.run(second / 219, 26)
  expect host.run(second / 211, 300).missed <= 8
}

test "a wrong statement doesn't spoil a change after it has been corrected" {
  var host = Host(second / 75, work: 12 * ms)
  _ = host.run(second / 75, 1000)
  host.state_period(host.last_refresh() + ms, second / 60)
  _ = host.run(second / 75, 22)
  expect host.run(second / 72, 300).missed <= 8
}

test "a change costs no more for coming soon after a right guess or statement" {
  var host = Host(second / 90, work: 12 * ms)
  if each(true, false) {
    _ = host.run(second / 90, 100)
    host.state_period(host.last_refresh() + ms, second / 90)
  }

  _ = host.run(second / 90, 6)
  expect host.run(second / 80, 300).missed <= 8
}

// Any rate from 10 to 240 Hz, or a period that's near this one, or in a simple ratio to it.
fn other_period(edit rng: random.Rng, period: Int) -> Int {
  match rng.below(4) {
    0 => second / rng.between(10, 240)
    1 => period * rng.between(2, 4) / rng.between(2, 4)
    else => period + (rng.between(-period / 3, period / 3) >> rng.below(6))
  }
}

// The old rate has `age` refreshes after the guess, which is a new scheduler's or a statement. The
// change comes at any phase, and the chain may need all of the new period.
fn expect_early_change_is_cheap(edit rng: random.Rng, guess: Int, before: Int, age: Int) {
  after = other_period(edit rng, before)
  if may_pass_for_drift(before, after, age) { return }

  room = after - 200 * us
  work = if rng.below(2) == 0 { room } else { rng.between(1200 * us, room) }
  is_stated = rng.below(2) == 0
  var host = Host(if is_stated { before } else { guess }, work)
  if is_stated {
    _ = host.run(before, 20)
    host.state_period(host.last_refresh(), guess)
  }

  _ = host.run(before, age)
  first = host.run(if rng.below(2) == 0 { after } else { rng.between(ms, before + after) }, 1)
  expect first.missed + host.run(after, 60).missed <= 8
}

test "from 16 refreshes after any wrong guess, a change costs at most 8" (seed: u32) {
  var rng = random.new(seed)
  for _ in 0..20 {
    before = second / rng.between(10, 240)
    guess = other_period(edit rng, before)
    age = rng.between(16, 40)
    expect_early_change_is_cheap(edit rng, guess, before, age)
  }
}

test "however soon after a right guess, a change costs at most 8" (seed: u32) {
  var rng = random.new(seed)
  for age in 1..=16 {
    before = second / rng.between(10, 240)
    expect_early_change_is_cheap(edit rng, before, before, age)
  }
}
