// A scheduling class that wakes a chain of drawing tasks just in time for each screen refresh.
//
// The host calls `refresh` from the display's interrupt, and `finish` when a task has done its part
// of a frame. It may also `request` a frame, `set_mode` to draw only when it has, and
// `state_period` if it knows the display's. After any of those, and when its timer fires, it calls
// `pick` to learn what should run.
// Times are nanoseconds on the host's monotonic clock. The scheduler never reads a clock itself.

pub module

must only panic explicitly

import ./core/plan {
  Task, choose_refresh, first_in_reach, max_refreshes_ahead, set_wakeups, total_budget,
}
import ./core/report
import ./core/rhythm { Rhythm }
import ./core/units { max_period, min_period }

pub type Time = units.Time
pub type Span = units.Span
pub type Period = units.Period
pub type Report = report.Report

// A task's position in the chain. Stage 0 reads the input.
pub type Stage = Size

// Whether the chain draws for every refresh, or rests until a frame is requested.
pub type Mode = continuous | on_demand

// What the processor should do.
pub type Pick =
  | wake(Wakeup)  // Preempt any background work, and start this task on its part of a frame.
  | keep_running(Stage)  // This task has been woken already, and hasn't finished.
  | background_until(Int)  // Run other work, and set a timer for this time.
  | background  // Run other work. Nothing is due before the next refresh, request or switch.

// `refresh_at` is when the frame should reach the screen, so it's the time to animate for. If the
// display changes its rate, or the host states its period, the frame may be shown sooner.
pub data Wakeup { stage: Stage, frame: Size, refresh_at: Int }

// A frame to put on the screen. It's late if it was planned for an earlier refresh.
pub data Frame {
  number: Size,
  input_at: Time,
  shown_at: Time,
  is_late: Bool,
  response_time: Span? = none,  // From the earliest request that it served, if it served any.
}

// A call that fails changes nothing.
pub type Misuse = clock_went_back | not_running

Misuse is Shown {
  fn text(self) -> Text {
    match self {
      :clock_went_back => "the time is earlier than that of a previous call"
      :not_running => "a task finished that wasn't running"
    }
  }
}

// How far the chain has got with its one frame. The times are when the stage before finished, when
// this stage became due, and when the last stage finished.
type Progress = not_started | resting | waiting(Stage, Time) | running(Stage, Time) | ready(Time)

// What the host has said the display's period is, and when it said so.
data Statement { period: Period, made_at: Time }

// What a refresh did to the rhythm. It's restated if a statement started it afresh at the same
// rate. A new rate may have been stated or found.
type RhythmChange = followed | restated | new_rate

// A predicted time, which may be a few periods past the end of the clock.
type Forecast = Int where 0 <= it <= (1 << 62) + 7 * max_period

pub type Scheduler {
  tasks: List<Task>,
  internal readonly rhythm: Rhythm,
  margin: Span,
  clock: Time = 0,
  pub readonly report: Report = Report(),
  mode: Mode = :continuous,
  waiting_request: Time? = none,  // The earliest that no frame has begun to serve.
  statement: Statement? = none,   // The latest, until a refresh takes it up.

  // This is kept until a refresh is stamped later, or shows a frame.
  internal readonly rest_ended_at: Time? = none,

  // The frame in hand.
  internal readonly frame: Size = 0,
  progress: Progress = :not_started,
  internal readonly input_at: Time = 0,
  internal readonly served_request: Time? = none,  // The earliest that was waiting at `input_at`.

  // The refresh that it's aimed at. All three are the same when it starts. `aim` is cleared once
  // it's spent, by the frame being shown or the rate changing.
  internal readonly aim: Forecast = 0,               // A miss or a new plan moves this.
  internal readonly aim_when_planned: Forecast = 0,  // Only a new plan moves this.
  internal readonly first_aim: Forecast = 0,         // Nothing moves this.

  // These outlast a frame, so that no task is woken twice for a refresh. A new rate clears them.
  internal readonly furthest_told: Forecast = 0,  // The furthest refresh that any task was told.
  aim_floor: Int = 0,  // Earlier frames have used up the refreshes that are predicted up to here.
}
  claim @tasks.size >= 1
  claim match @progress {
    :not_started | :resting => true
    :waiting(stage, since) | :running(stage, since) => stage < @tasks.size and since <= @clock
    :ready(finished_at) => @input_at <= finished_at
  }

  claim @input_at <= @clock
  claim (@waiting_request else 0) <= @clock and (@served_request else 0) <= @input_at
  claim @rhythm.last_stamp <= @clock and @aim_floor <= @clock + 5 * max_period
  claim if @progress is :not_started { @aim_floor == 0 }

  // A time that's over 4 periods ahead is only there to follow the last frame's refresh.
  claim max(@aim, @furthest_told) <= max(@clock + 4 * max_period, @aim_floor + max_period) + 1
  claim @furthest_told <= max(@clock + 4 * max_period, @aim + max_period) + 1

// Makes a scheduler for a chain of `stages` tasks. `period` is only a first guess, such as the
// display mode's. Frames are planned to finish `margin` before their refresh, on top of what's
// allowed for the noise that's measured in the display and the tasks.
pub fn Scheduler.new(stages: Size, period: Period, margin: Span = 200_000) -> Scheduler {
  require stages >= 1

  claim result.margin == margin and result.period() == period and result.report == Report()
  claim result.clock == 0
  claim every task in result.tasks { task.history.size() == 0 }

  Scheduler { tasks: List.filled(stages, Task {}), rhythm: Rhythm(0, period), margin }
}

// The fitted time from one refresh to the next.
pub fn Scheduler.period(self) -> Period { @rhythm.period() }

// Whether it's drawing on demand, with no frame in hand and no request waiting. The host may then
// turn the display's interrupt off.
pub fn Scheduler.is_resting(self) -> Bool {
  @progress is :not_started | :resting and not @wants_frame()
}

fn Scheduler.wants_frame(self) -> Bool { @mode is :continuous or @waiting_request is not none }

// Whether a new rate was taken up at the last refresh.
internal fn Scheduler.has_new_rate(self) -> Bool { @rhythm.has_new_rate }

// The time of the last call, and the task that was woken and hasn't finished, if there is one.
internal fn Scheduler.last_call_at(self) -> Time { @clock }

internal fn Scheduler.running_stage(self) -> Stage? {
  if @progress is :running(stage, _) { stage } else { none }
}

// When the next task is to be woken, if the chain is waiting for that.
internal fn Scheduler.next_due(self) -> Int? {
  if @progress is :waiting(stage, since) { max(@tasks[stage].wake_at, since) } else { none }
}

// Returns the report, and starts a new one.
pub fn Scheduler.take_report(edit self) -> Report {
  claim result == old @report and identical(self, Scheduler { ..old self, report: Report() })

  replace(edit @report, Report())
}

// Asks for a frame. The next one to begin serves every request that's waiting.
pub fn Scheduler.request(edit self, now: Time) fails Misuse {
  claim never allocates
  claim terminates
  claim fails == (now < old @clock)
  claim if fails { identical(self, old self) } else { @clock == now }
  claim if succeeds {
    @waiting_request == (old @waiting_request else now) and @mode == old @mode
  }

  claim if succeeds {
    if (old self).is_resting() { @ends_rest(old self) } else { @keeps_plan(old self) }
  }

  if now < @clock { fail :clock_went_back }
  @clock = now
  if @is_resting() { @end_rest() }
  if @waiting_request is none { @waiting_request = now }
}

// Switches between drawing continuously and on demand. A frame that has begun is always finished.
pub fn Scheduler.set_mode(edit self, now: Time, mode: Mode) fails Misuse {
  claim never allocates
  claim terminates
  claim fails == (now < old @clock)
  claim if fails { identical(self, old self) } else { @clock == now }
  claim if succeeds { @waiting_request == old @waiting_request and @mode == mode }
  claim if succeeds {
    if mode is :continuous and (old self).is_resting() {
      @ends_rest(old self)
    } else if mode is :on_demand and old @progress is :waiting(0, _) and @waiting_request is none {
      identical(self, Scheduler { ..old self, clock: now, mode, progress: :resting })
    } else {
      @keeps_plan(old self)
    }
  }

  if now < @clock { fail :clock_went_back }
  @clock = now
  if mode is :continuous and @is_resting() { @end_rest() }
  @mode = mode

  // A frame that hasn't begun is withdrawn if it's no longer wanted.
  if @progress is :waiting(0, _) and not @wants_frame() { @progress = :resting }
}

// States the display's period. The rhythm starts afresh with it, at the first refresh that's
// stamped later than `now`. So if the rate is changing, call this after the old rate's last
// refresh.
pub fn Scheduler.state_period(edit self, now: Time, period: Period) fails Misuse {
  claim never allocates
  claim terminates
  claim fails == (now < old @clock)
  claim if fails {
    identical(self, old self)
  } else {
    identical(self, Scheduler {
      ..old self,
      clock: now,
      statement: Statement { period, made_at: now },
    })
  }

  if now < @clock { fail :clock_went_back }
  @clock = now
  @statement = Statement { period, made_at: now }
}

// Says what should run now. If a task is due, this wakes it, so act on every answer.
pub fn Scheduler.pick(edit self, now: Time) -> Pick fails Misuse {
  claim never allocates
  claim terminates
  claim fails == (now < old @clock)
  claim if fails { identical(self, old self) } else { @clock == now }
  claim @tasks == old @tasks and @report == old @report
  claim @rhythm == old @rhythm and @margin == old @margin

  // A task is woken as soon as its time has come, and until then the timer is set for that time.
  claim if succeeds and old @progress is :waiting(stage, _) {
    due = @tasks[stage].wake_at
    if now >= due { result is :wake(_) } else { result == :background_until(due) }
  }

  // Background work has the processor whenever no task is running or due.
  claim if succeeds and old @progress is :not_started | :resting | :ready(_) {
    result is :background
  }

  // The frame keeps its refresh, unless the host is so late that it has gone by.
  claim if succeeds and result is :wake(wakeup) {
    wakeup.refresh_at == @aim
      and @aim == if now < old @aim { old @aim } else { @rhythm.first_after(now) }
  } else {
    @aim == old @aim
  }

  // Its run is timed from its wakeup, or from when it could first start if that's later.
  claim if succeeds and old @progress is :waiting(stage, since) and result is :wake(_) {
    @progress is :running(_, due) and due == max(@tasks[stage].wake_at, since)
  } else {
    @progress == old @progress
  }

  if now < @clock { fail :clock_went_back }
  @clock = now

  // A `match` on all five cases makes a whole frame's calls 3% slower.
  if @progress is :running(stage, _) { return :keep_running(stage) }
  :waiting(stage, since) = @progress else return :background
  due = max(@tasks[stage].wake_at, since)
  if now < due { return :background_until(due) }

  // The host may be so late that the refresh has gone by, though it hasn't been reported yet.
  if @aim <= now { @aim = @rhythm.next_after(now) }
  if stage == 0 {
    @input_at = now
    @served_request = @waiting_request.take()
  }

  // `max` makes a whole frame's calls 3% slower.
  if @aim > @furthest_told { @furthest_told = @aim }
  @progress = :running(stage, due)
  :wake(Wakeup { stage, frame: @frame, refresh_at: @aim })
}

// Records that the running task has done its part of the frame.
pub fn Scheduler.finish(edit self, now: Time, stage: Stage) fails Misuse {
  claim never allocates
  claim terminates
  claim succeeds
    == (now >= old @clock and old @progress is :running(running, _) and running == stage)
  claim if fails { identical(self, old self) } else { @clock == now }
  claim @wakeups() == (old self).wakeups() and @report == old @report
  claim @aim == old @aim and @rhythm == old @rhythm and @margin == old @margin

  // The run goes into this task's history, and no other. The next task can start from now.
  claim if succeeds and old @progress is :running(_, due) {
    every i, task in @tasks {
      before = (old @tasks)[i].history
      if i == stage { task.history.follows(before, now - due) } else { task.history == before }
    }
  }

  claim if succeeds and @progress is :waiting(_, since) { since == now }

  if now < @clock { fail :clock_went_back }
  :running(current, due) = @progress else fail :not_running
  if stage != current { fail :not_running }
  @clock = now

  // The run is timed from when it was due, so later plans allow for a host that's slow to preempt.
  @tasks[stage].history.record(now - due)
  @progress = if stage + 1 < @tasks.size { :waiting(stage + 1, now) } else { :ready(now) }
}

// Records a refresh that the display stamped with `stamp`, and returns the frame to show at it. If
// there's none, the screen keeps its picture. The first refresh starts the chain.
pub fn Scheduler.refresh(edit self, now: Time, stamp: Time) -> Frame? fails Misuse {
  spec time = min(stamp, now)
  spec is_first = old @progress is :not_started
  spec is_new = not is_first and time >= old @rhythm.last_stamp + min_period / 2
  spec is_wanted = old @mode is :continuous or old @waiting_request is not none
  spec stated_period = if is_first or is_new { (old self).period_stated_before(time) } else { none }
  spec is_stated = stated_period is not none

  claim never allocates
  claim terminates
  claim fails == (now < old @clock)
  claim if fails { identical(self, old self) } else { @clock == now }
  claim @margin == old @margin
  claim every i, task in @tasks { task.history == (old @tasks)[i].history }

  // A statement waits for a later refresh that isn't ignored, and is taken up just once.
  claim if succeeds {
    @statement == if is_stated { none } else { old @statement }
  }

  // The rhythm starts afresh for a statement. Otherwise it learns from each new stamp, and no
  // other.
  claim if succeeds {
    if is_first {
      @rhythm == Rhythm(time, stated_period else (old self).period())
    } else if stated_period is some(period) {
      @rhythm.restarts(old @rhythm, time, period)
    } else if is_new {
      @rhythm.can_follow(old @rhythm, time)
    } else {
      @rhythm == old @rhythm
    }
  }

  // An exact fit stays so, which is what proofs/steady.stet rests on.
  claim if succeeds and is_new and not is_stated {
    before = old @rhythm
    @rhythm.last_stamp == time
      and @rhythm.guessed_period() == before.guessed_period()
      and if before.current_fit().is_exact() and before.period() == before.guessed_period() {
        @rhythm.keeps_exact(before, time)
      }
  }

  // A finished frame isn't held past the refresh that it's aimed at, or that brings it forward.
  claim if succeeds and is_new and old @progress is :ready(finished_at) {
    is_due = time + @period() / 2 >= old @aim or @brings_forward(old self, is_stated)
    if time >= finished_at and is_due { result is not none }
  }

  // Nor is it shown at an earlier one, since its tasks were told the time to animate for.
  claim if succeeds and result is not none {
    old @aim <= time + @period() / 2 or @brings_forward(old self, is_stated)
  }

  // Whether this one was hit or missed, the chain is left aiming at a later refresh.
  claim if succeeds and is_new and @progress is not :resting { @aim > time + @period() / 2 }

  // A frame that's planned now gets the first refresh that its remaining work allows, other than
  // this one and any that the frame before was aimed at or told. One that misses gets the very
  // next.
  claim if succeeds and @progress is not :resting {
    half = @period() / 2
    @aim
      == if is_first or (is_new and @has_new_rate()) {
        @first_in_reach(now, time + half)
      } else if result is not none {
        @first_in_reach(now, @aim_floor)
      } else if is_stated {
        @first_in_reach(now, max(time + half, old @aim_floor))
      } else if is_new and old @aim <= time + half {
        @rhythm.first_after(max(now, time + half))
      } else {
        old @aim
      }
  }

  claim if succeeds and @progress is :resting and not @has_new_rate() {
    @aim == if result is none { old @aim } else { 0 }
  }

  // A frame is aimed past the refresh that the last one was drawn for, and stays so.
  claim if succeeds and @progress is not :resting {
    if result is not none or old @aim > old @aim_floor { @aim > @aim_floor }
  }

  // A new rate leaves the chain aiming at one of the next few refreshes, whatever the old one was.
  claim if succeeds and is_new and @has_new_rate() and @progress is not :resting {
    @aim <= now + max_refreshes_ahead * @period() + 1
  }

  // A frame's wakeups are planned when it starts, and again only for a new rate or a statement.
  claim if succeeds {
    is_planned = is_first or result is not none or is_stated or (is_new and @has_new_rate())
    if is_planned and @progress is not :resting {
      @is_planned_at(now)
    } else {
      @tasks == old @tasks
    }
  }

  // A frame that isn't shown keeps its progress, and the refresh that its lateness is judged by.
  claim if succeeds and not is_first and result is none {
    @progress == old @progress and @first_aim == old @first_aim
  }

  // A frame is late if the refresh first planned for it is over half a period before this one.
  claim if succeeds and result is some(frame) {
    frame.shown_at == time and frame.is_late == (time - old @first_aim > @period() / 2)
  }

  // The next frame is planned at once if it's wanted, and otherwise the chain rests.
  claim if succeeds and (is_first or result is not none) {
    if is_wanted {
      @progress == :waiting(0, now) and @first_aim == @aim
    } else {
      @progress is :resting
    }
  }

  // A frame that's planned after a rest is held back by the last one only while the rate stays.
  claim if succeeds {
    has_new_rate = is_new and @has_new_rate()
    aim = if @brings_forward(old self, is_stated) { time } else { old @aim }
    @furthest_told == (if has_new_rate { 0 } else { old @furthest_told })
      and @aim_floor
        == if result is not none {
          max(time, max(aim, @furthest_told)) + @period() / 2
        } else if has_new_rate {
          0
        } else {
          old @aim_floor
        }
  }

  // Each new refresh is counted once.
  claim if succeeds {
    @report.shown == old @report.shown + Int(result is not none)
      and @report.missed + @report.idle
        == old @report.missed + old @report.idle + Int(is_new and result is none)
  }

  if now < @clock { fail :clock_went_back }
  @clock = now

  // A refresh is only reported once it has happened, so any excess in its stamp is noise.
  at = min(stamp, now)
  if @progress is :not_started {
    @start_chain(at)
    return none
  }

  // No display is this fast, so the report is a repeat, or has been overtaken by a later one.
  if at - @rhythm.last_stamp < min_period / 2 { return none }
  old_period = @period()
  change = @follow_rhythm(at, stamp)
  if @progress is :resting {
    @report.add_idle()
    return none
  }

  if @can_show_frame(at, change) { return @show_frame(at, change) }
  @count_without_frame(at, old_period)
  @carry_frame_over(at, change)
  none
}

fn Scheduler.start_chain(edit self, at: Time) {
  proved require at <= @clock

  @rhythm = Rhythm(at, @take_stated_period(at) else @period())
  if @rest_ended_at is some(end) and at > end { @rest_ended_at = none }
  @start_frame_or_rest()
}

// Starts the rhythm afresh if a statement is waiting, and otherwise has it learn from the refresh.
fn Scheduler.follow_rhythm(edit self, at: Time, raw_stamp: Time) -> RhythmChange {
  proved require at <= @clock

  stated = @take_stated_period(at)
  if stated is some(period) { @rhythm.restart(at, period) } else { @rhythm.observe(at, raw_stamp) }
  if not @has_new_rate() {
    return if stated is none { :followed } else { :restated }
  }

  // A time that was predicted by the old rate no longer stands for a refresh.
  @aim = 0
  @furthest_told = 0
  @aim_floor = 0
  :new_rate
}

// Takes the waiting statement, if it was made before a refresh at `at`.
fn Scheduler.take_stated_period(edit self, at: Time) -> Period? {
  statement = try @statement
  if at <= statement.made_at { return none }
  @statement = none
  statement.period
}

// A finished frame is held for the refresh that it's aimed at, unless it's brought forward.
fn Scheduler.can_show_frame(self, at: Time, change: RhythmChange) -> Bool {
  @progress is :ready(finished_at)
    and finished_at <= at
    and (@has_reached_aim(at) or @is_brought_forward(at, change))
}

// A prediction is of this refresh, or an earlier one, if it's less than halfway to the next.
fn Scheduler.has_reached_aim(self, at: Time) -> Bool { @aim <= at + @period() / 2 }

// Whether the frame in hand may be shown at this refresh, whatever it was aimed at.
fn Scheduler.is_brought_forward(self, at: Time, change: RhythmChange) -> Bool {
  match change {
    :followed => false
    :new_rate => true

    // The next frame is still aimed past what this one's tasks were told. Without a limit, a run of
    // statements could push that ever further out.
    :restated => @furthest_told <= at + max_refreshes_ahead * @period()
  }
}

// Counts the finished frame as shown, and moves on to the next.
fn Scheduler.show_frame(edit self, at: Time, change: RhythmChange) -> Frame {
  proved require at <= @clock and @can_show_frame(at, change)
  proved require change is not :new_rate or @furthest_told == 0

  half = @period() / 2
  is_late = @first_aim < at - half
  response_time = @served_request.map(requested_at => Span(at - requested_at))
  shown = Frame { number: @frame, input_at: @input_at, shown_at: at, is_late, response_time }
  @report.add_frame(at - @input_at, is_late)
  if response_time is some(span) { @report.add_response(span) }

  drawn_for = if @is_brought_forward(at, change) { at } else { max(at, @aim) }
  @aim_floor = max(drawn_for, @furthest_told) + half
  @aim = 0
  @frame += 1
  @rest_ended_at = none
  @start_frame_or_rest()
  shown
}

// Counts a refresh that the frame in hand wasn't shown at. It's a miss, unless it came before the
// end of a rest, or is the first one since and the frame was aimed past it.
fn Scheduler.count_without_frame(edit self, at: Time, old_period: Period) {
  var is_idle = false
  if @rest_ended_at is some(end) {
    // An overrun may have moved `aim` past this refresh before it was reported, and that's a miss.
    // If this refresh brings a new rate, it's enough to have been aimed past it by either rate.
    period = if @has_new_rate() { min(old_period, @period()) } else { @period() }
    is_idle = at <= end or @aim_when_planned > at + period / 2
    if at > end { @rest_ended_at = none }
  }

  if is_idle { @report.add_idle() } else { @report.add_miss() }
}

// Keeps the frame in hand for a later refresh. No other is started behind it.
fn Scheduler.carry_frame_over(edit self, at: Time, change: RhythmChange) {
  proved require at <= @clock

  if change is not :followed {
    @plan_frame()
  } else if @has_reached_aim(at) {
    // Its wakeups stay as they were, since putting them off could starve the chain on a slow host.
    @aim = @rhythm.next_after(max(@clock, at + @period() / 2))
  }
}

inline fn Scheduler.start_frame_or_rest(edit self) {
  if @wants_frame() { @start_frame() } else { @progress = :resting }
}

// Plans a frame there and then, unless the first refresh is yet to come.
fn Scheduler.end_rest(edit self) {
  @rest_ended_at = @clock
  if @progress is :not_started { return }
  @rhythm.resume(@clock)
  @start_frame()
}

// Plans a new frame, whose lateness is judged by that plan.
inline fn Scheduler.start_frame(edit self) {
  claim @is_planned_at(@clock)
  claim @aim == @first_in_reach(@clock, max(@rhythm.last_stamp + @period() / 2, @aim_floor))

  @progress = :waiting(0, @clock)
  @plan_frame()
  @first_aim = @aim
}

// Aims the frame in hand at the first refresh that its remaining work allows, after the last one
// reported and the last frame's.
inline fn Scheduler.plan_frame(edit self) {
  claim @is_planned_at(@clock)
  claim @aim == @first_in_reach(@clock, max(@rhythm.last_stamp + @period() / 2, @aim_floor))

  // A running task may finish at any moment, so no refresh is given up for it.
  next_stage = match @progress {
    :not_started | :resting => 0
    :waiting(stage, _) => stage
    :running(stage, _) => stage + 1
    :ready(_) => @tasks.size
  }

  floor = max(@rhythm.last_stamp + @period() / 2, @aim_floor)
  @aim = choose_refresh(@tasks[next_stage..], @rhythm, @clock, floor)
  @aim_when_planned = @aim

  // While the rhythm is in doubt, no wait is safe.
  deadline = if @rhythm.uncertainty() is some(spread) {
    // Even a task that takes no time has to be woken before the refresh.
    @aim - max(spread + @margin, 1 - @tasks[@tasks.size - 1].history.budget)
  } else {
    @clock
  }

  set_wakeups(edit @tasks, @clock, deadline)
}

// The rest is only for claims, here and in proofs/.

// Each task wakes at the last moment that leaves the margins, and a budget for each task from it
// on. That's always before the frame's refresh, or `pick` would give the refresh up. So if the last
// task would have no lead at all, each wakes a nanosecond sooner.
spec fn Scheduler.is_planned_at(self, now: Int) -> Bool {
  every i, task in @tasks {
    task.wake_at < @aim
      and task.wake_at
        == if @rhythm.uncertainty() is some(spread) {
          has_no_lead = spread + @margin + @tasks[@tasks.size - 1].history.budget == 0
          max(now, @aim - spread - @margin - total_budget(@tasks[i..]) - Int(has_no_lead))
        } else {
          now
        }
  }
}

// Whether a rest has just ended. If the first refresh has come, the next frame is planned from now,
// for a later refresh than the last one reported and the last frame's.
spec fn Scheduler.ends_rest(self, before: Scheduler) -> Bool {
  floor = max(@rhythm.last_stamp + @period() / 2, @aim_floor)
  @rest_ended_at == @clock
    and @frame == before.frame
    and @report == before.report
    and @margin == before.margin
    and @aim_floor == before.aim_floor
    and @tasks.size == before.tasks.size
    and every i, task in @tasks { task.history == before.tasks[i].history }
    and if before.progress is :not_started {
      @progress is :not_started
    } else {
      @progress == :waiting(0, @clock)
        and @rhythm.resumes(before.rhythm, @clock)
        and @aim == @first_in_reach(@clock, floor)
        and @first_aim == @aim
        and @is_planned_at(@clock)
    }
}

// Whether nothing has changed but the clock, the mode and the waiting request.
spec fn Scheduler.keeps_plan(self, before: Scheduler) -> Bool {
  identical(self, Scheduler {
    ..before,
    clock: @clock,
    mode: @mode,
    waiting_request: @waiting_request,
  })
}

// The period of the waiting statement, if that was made before `time`.
internal spec fn Scheduler.period_stated_before(self, time: Int) -> Period? {
  if @statement is some(statement) and statement.made_at < time { statement.period } else { none }
}

// Whether the last refresh could show a frame that was aimed past it. It could if it brought a new
// rate, or took up a statement when no task had been told a time over 4 periods after it.
spec fn Scheduler.brings_forward(self, before: Scheduler, is_stated: Bool) -> Bool {
  @has_new_rate() or (is_stated and before.furthest_told <= @rhythm.last_stamp + 4 * @period())
}

// The first refresh after `floor` that the tasks yet to be woken have time for.
spec fn Scheduler.first_in_reach(self, now: Int, floor: Int) -> Int {
  first_in_reach(@tasks[@stages_woken()..], @rhythm, now, floor)
}

spec fn Scheduler.wakeups(self) -> [Int] { @tasks.map(task => task.wake_at) }

internal spec fn Scheduler.has_started(self) -> Bool { @progress is not :not_started }
internal spec fn Scheduler.has_frame(self) -> Bool { @progress is not :not_started | :resting }
internal spec fn Scheduler.stages(self) -> Int { @tasks.size }

internal spec fn Scheduler.stages_finished(self) -> Int {
  match @progress {
    :not_started | :resting => 0
    :waiting(stage, _) | :running(stage, _) => stage
    :ready(_) => @tasks.size
  }
}

internal spec fn Scheduler.stages_woken(self) -> Int {
  @stages_finished() + Int(@progress is :running(_, _))
}

internal spec fn Scheduler.finished_at(self) -> Int? {
  if @progress is :ready(time) { time } else { none }
}

// Whether the last refresh, and any input that the current frame has read, are from `time` or
// later.
internal spec fn Scheduler.is_after(self, time: Int) -> Bool {
  if @progress is :not_started { return time < 0 }
  time <= @rhythm.last_stamp and time <= @clock and (@stages_woken() == 0 or time <= @input_at)
}

// Whether the tasks yet to be woken will be told `time` or later, short of a new rate. That's so
// even if their frame is planned again.
internal spec fn Scheduler.aims_from(self, time: Int) -> Bool {
  @progress is not :not_started
    and (@progress is :resting or @aim > @aim_floor)
    and @aim_floor + 1 >= time
}

// Whether this frame and any later one are aimed no earlier than what a task has been told.
internal spec fn Scheduler.keeps_up_with_what_was_told(self) -> Bool {
  match @progress {
    :not_started => @furthest_told == 0
    :resting => @furthest_told <= @aim_floor
    :waiting(0, _) => @furthest_told <= min(@aim_floor, @aim)
    else => @furthest_told <= @aim
  }
}

// The waiting statement's time and period.
internal spec fn Scheduler.waiting_statement(self) -> (Time, Period)? {
  if @statement is some(statement) { (statement.made_at, statement.period) } else { none }
}

// Whether it has this mode and earliest waiting request, and waits to begin a frame only if they
// call for one, and rests only if they don't.
internal spec fn Scheduler.follows_demand(self, mode: Mode, request: Time?) -> Bool {
  is_wanted = mode is :continuous or request is not none
  @mode == mode
    and @waiting_request == request
    and (@progress is not :resting or not is_wanted)
    and (@progress is not :waiting(0, _) or is_wanted)
}
