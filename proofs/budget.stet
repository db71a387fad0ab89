// The time that's set aside for a task.
part of proved

// A task's budget after any series of runs, in terms of the runs themselves.
pub fn budget_after(runs: [u32]) -> Int {
  require runs.size >= 16

  spec recent = runs[runs.size - 16..]

  claim is_budget_for(recent, result)

  // There's time for a repeat of any of the last 16 runs.
  claim every run in recent { run <= result }

  // No time is set aside for an older one, or for much more than has been needed.
  claim any run in recent { result <= run + run / 4 }

  // A task that always takes the same time is given just that.
  claim if recent.all(run => run == recent[0]) { result == recent[0] }

  var history = History()
  for count, run in runs {
    invariant history.size() == min(count, 16)
    invariant every age in 0..history.size() { history.run_at(age) == runs[count - 1 - age] }

    history.record(run)
  }

  history.budget
}
