// A simulated host: one processor, a display, a chain of tasks and endless background work. It's
// for trying out a workload, and shows how a real host drives a Scheduler.

pub module

import random
import ./display { Display, Panel, PerMille, Refresh }
import ./framesched { Frame, Scheduler, Span, Stage, Time, Wakeup }

// A task takes from `least` to `least + spread`, and now and then `spike` more.
pub data Workload { least: Span, spread: Span = 0, spike: Span = 0, spikes: PerMille = 0 }

pub type Event = woke(Time, Wakeup) | finished(Time, Stage) | refreshed(Refresh, Frame?)

// What has the processor. Background work may have a timer set to end it.
type Activity = background(Time?) | task(Stage, Time)

// The public fields can be changed between runs, though there has to be a workload for each stage.
// To draw on demand, call `set_mode` on the scheduler, with the machine's `now`.
pub type Machine {
  pub scheduler: Scheduler,
  pub display: Display,
  pub workloads: List<Workload>,
  pub preempt_delay: Span = 0,  // Background work may hold on for this long after its timer.

  pub readonly now: Time = 0,
  pub readonly background_time: Span = 0,
  activity: Activity = :background(none),
  timer_set_for: Int? = none,  // The scheduler's time, which has no `preempt_delay` in it.
  requests: Heap<Time> = Heap(),
  rng: random.Rng,
}

// The same seed gives the same run.
pub fn Machine.new(
  take scheduler: Scheduler,
  panel: Panel,
  workloads: [Workload],
  seed: Int = 0,
) -> Machine {
  Machine { scheduler, display: Display(panel, seed), workloads, rng: random.stream(seed, 1) }
}

// Has a frame requested when a run reaches `time`, or as the next run starts if that has passed.
// Times may be given in any order.
pub fn Machine.request_at(edit self, time: Time) { @requests.push(time, is_earlier) }

fn is_earlier(a: Time, b: Time) -> Bool { a < b }

// Runs for a number of refreshes, and tells `watch` of all that happens.
pub fn Machine.run(edit self, refreshes: Size, watch: fn(Event)) {
  @catch_up()
  for _ in 0..refreshes {
    refresh = @display.next()
    while @next_call_at() is some(time) and time <= refresh.reported_at {
      @advance_to(time)
      if @requests.peek() is some(first) and first <= @now {
        @requests.pop(is_earlier)
        @scheduler.request(@now) catch _ { panic("time only goes forward") }
        @check_timer()
        continue
      }

      if @activity is :task(stage, _) {
        @scheduler.finish(@now, stage) catch _ { panic("the machine runs the task that was woken") }
        watch(:finished(@now, stage))
      }

      if @reschedule() is some(wakeup) { watch(:woke(@now, wakeup)) }
    }

    @advance_to(refresh.reported_at)
    if refresh.is_lost {
      watch(:refreshed(refresh, none))
      continue
    }

    frame = @scheduler.refresh(@now, refresh.stamp) catch _ { panic("time only goes forward") }
    watch(:refreshed(refresh, frame))
    if @reschedule() is some(wakeup) { watch(:woke(@now, wakeup)) }
  }
}

// A scheduler or a display may have been put in since the last run. The machine goes on from the
// latest of their times, and with whichever task that scheduler has running.
fn Machine.catch_up(edit self) {
  @now = max(@now, @scheduler.last_call_at())
  @display.catch_up(@now)
  match (@activity, @scheduler.running_stage()) {
    (:task(stage, _), some(running)) if stage == running => {}
    (_, some(running)) => @start_task(running)
    (:task(_, _), none) => @activity = :background(none)
    (:background(_), none) => {}
  }

  @check_timer()
}

// If a switch or a request has changed the scheduler's plan, it's asked again at once. Otherwise
// the timer stands, with the delay that was drawn for it.
fn Machine.check_timer(edit self) {
  if @activity is :background(_) and @timer_set_for != @scheduler.next_due() {
    @activity = :background(@now)
  }
}

// When the next request is to be made, or the activity ends if that's sooner.
fn Machine.next_call_at(self) -> Time? {
  request = @requests.peek() else return @activity_ends_at()
  time = max(request, @now)
  min(time, @activity_ends_at() else time)
}

// If `catch_up` has passed over the end, it's now.
fn Machine.activity_ends_at(self) -> Time? {
  match @activity {
    :background(timer) => timer.map(time => max(time, @now))
    :task(_, ends_at) => max(ends_at, @now)
  }
}

fn Machine.start_task(edit self, stage: Stage) {
  @activity = :task(stage, @now + @workloads[stage].draw(edit @rng))
}

fn Machine.advance_to(edit self, time: Time) {
  if @activity is :background(_) { @background_time += time - @now }
  @now = time
}

// Does what the scheduler says, and returns the wakeup if there was one.
fn Machine.reschedule(edit self) -> Wakeup? {
  pick = @scheduler.pick(@now) catch _ { panic("time only goes forward") }
  @timer_set_for = @scheduler.next_due()
  match pick {
    :wake(wakeup) => {
      @start_task(wakeup.stage)
      return wakeup
    }
    :keep_running(_) => {}
    :background_until(due) => @activity = :background(due + @rng.between(0, @preempt_delay))
    :background => @activity = :background(none)
  }

  none
}

fn Workload.draw(self, edit rng: random.Rng) -> Span {
  @least + rng.between(0, @spread) + if rng.below(1000) < @spikes { @spike } else { 0 }
}
