const period = 1_000_000

// A task whose runs have all been `usual`, apart from its latest few.
fn task(usual: Int, latest: [Int] = []) -> Task {
  var history = History()
  for _ in 0..16 { history.record(usual) }
  for run in latest { history.record(run) }
  Task { history }
}

fn refresh_for(tasks: [Task]) -> Int { choose_refresh(tasks, Rhythm(0, period), 0, period / 2) }

fn wakeups(take tasks: List<Task>, now: Time, deadline: Int) -> List<Int> {
  set_wakeups(edit tasks, now, deadline)
  tasks.map(each_task => each_task.wake_at)
}

test "wakeups are worked out backward from the deadline" {
  expect wakeups([task(10), task(300), task(50)], 0, 1000) == [640, 650, 950]
}

test "a wakeup that has passed is due now" {
  expect wakeups([task(10), task(300), task(50)], 700, 1000) == [700, 700, 950]
  expect wakeups([task(10), task(300), task(50)], 700, -5) == [700, 700, 700]
}

test "a task with no history starts at once, and so do those before it" {
  expect wakeups([task(10), Task {}, task(50)], 20, 1000) == [20, 20, 950]
}

test "a chain aims at the first refresh that it has time for" {
  expect refresh_for([task(400_000), task(500_000)]) == period
  expect refresh_for([task(400_000), task(700_000)]) == 2 * period
}

test "a chain gives up a refresh after two slow runs in a row, and gets it back after a quick one" {
  expect refresh_for([task(100, [1_500_000])]) == period
  expect refresh_for([task(100, [1_500_000, 1_500_000])]) == 2 * period
  expect refresh_for([task(1_500_000, [100])]) == period
}

test "a task that has stalled for an hour isn't waited for" {
  expect refresh_for([task(3_600_000_000_000)]) == 4 * period
}
