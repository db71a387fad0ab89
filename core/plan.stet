// Chooses a frame's refresh, and works backward from it to each task's wakeup.
//
// The refresh is chosen by how long the tasks probably take, and the wakeups by how long they
// might. So after a spike the chain starts earlier, but doesn't give up any refreshes.
import ./history { History }
import ./rhythm { Rhythm }
import ./units { Time, max_period }

// A frame is aimed at one of this many coming refreshes. Otherwise a task that had stalled for
// seconds would be planned for, and freeze the screen for as long again once it had recovered.
pub const max_refreshes_ahead = 4

pub data Task { history: History = History(), wake_at: Int = 0 }

// Returns the first refresh after `floor` that the chain can probably make if it starts now.
pub fn choose_refresh(tasks: [Task], rhythm: Rhythm, now: Time, floor: Int) -> Int {
  require floor <= now + 5 * max_period

  claim result > now and result > floor
  claim result
    <= max(now + (max_refreshes_ahead - 1) * rhythm.period(), floor) + rhythm.period() + 1
  claim result == first_in_reach(tasks, rhythm, now, floor)

  // No refresh is passed over that the work would be finished for, even with no time to spare.
  claim every number: Int {
    refresh = rhythm.current_fit().refresh_at(number)
    if refresh > max(now, floor) and now + expected_work(tasks) <= refresh { result <= refresh }
  }

  // This is the least work that needs the furthest refresh.
  horizon = (max_refreshes_ahead - 1) * rhythm.period() + 1
  var work = 0
  for i, task in tasks {
    invariant work == min(expected_work(tasks[..i]), horizon)

    work = min(work + task.history.expected(), horizon)
  }

  // Work that ends just at a refresh is in time for it.
  rhythm.next_after(max(now + max(work - 1, 0), floor))
}

// Gives each task the last wakeup that leaves it and the tasks after it their budgets before the
// deadline. If that time has passed, it's due now.
pub fn set_wakeups(edit tasks: [Task], now: Time, deadline: Int) {
  claim every i in 0..tasks.size { tasks[i].history == (old tasks)[i].history }
  claim every i in 0..tasks.size {
    tasks[i].wake_at == max(now, deadline - total_budget((old tasks)[i..]))
  }

  claim every task in tasks { now <= task.wake_at <= max(now, deadline) }

  var time = max(now, deadline)
  for i in reverse 0..tasks.size {
    invariant time == max(now, deadline - total_budget((old tasks)[i..]))
    invariant every k in i..tasks.size {
      tasks[k].wake_at == max(now, deadline - total_budget((old tasks)[k..]))
    }

    time = max(now, time - tasks[i].history.budget)
    tasks[i].wake_at = time
  }
}

pub spec fn total_budget(tasks: [Task]) -> Int { tasks.sum(task => task.history.budget) }

// Each task is expected to take the shorter of its last two runs.
pub spec fn expected_work(tasks: [Task]) -> Int {
  tasks.sum(task => min(task.history.run_at(0), task.history.run_at(1)))
}

// The first predicted refresh that's after `floor` and `now`, and isn't before the work would end
// if it started now. No more than three periods of work are waited for.
pub spec fn first_in_reach(tasks: [Task], rhythm: Rhythm, now: Int, floor: Int) -> Int {
  ends_at = now + min(expected_work(tasks), 3 * rhythm.period() + 1)
  rhythm.first_after(max(ends_at - 1, max(now, floor)))
}
