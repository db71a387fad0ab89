fn history_of(runs: [Int]) -> History {
  var history = History()
  for run in runs { history.record(run) }
  history
}

test "a history agrees with a list of every run" (more: List<u32>) {
  var runs = List.filled(16, 700), history = history_of(runs)
  for run in more {
    runs.push(run)
    history.record(run)

    recent = runs.last_items(16).sorted()
    expect history.budget == recent[15] + (recent[15] - recent[0]) / 4
    expect history.expected() == runs.last_items(2).sorted()[0]
  }
}

test "a task has all the time there is until it has run 16 times" {
  expect history_of(List.filled(each(0..16), 700)).budget > 8_000_000_000
  expect history_of(List.filled(16, 700)).budget == 700
}

test "a spike is forgotten after 16 runs" {
  expect history_of([4700] + List.filled(15, 700)).budget == 5700
  expect history_of([4700] + List.filled(16, 700)).budget == 700
}

test "a run of years doesn't wrap around to a short one" {
  expect history_of(List.filled(16, 1 << 62)).budget > 4_000_000_000
}
