// A task's recent running times, in 64 bytes, and what they say about its next run.
import ./units { Span }

pub const history_size = 16

// Longer runs are recorded as this, about 4.3 s. No plan looks that far ahead.
const longest_run = 0xffff_ffff

pub type Budget = Int where 0 <= it <= 2 * longest_run

pub type History {
  runs: [u32; history_size] = [0; history_size],
  next: Int = 0,

  // The time to set aside for the next run. Until the history is full, it's more than any plan has.
  pub readonly budget: Budget = 2 * longest_run,
  is_full: Bool = false,
} where 0 <= next < history_size
  // There's always time for a repeat of any recent run.
  claim every run in @runs { run <= @budget }

  // The budget is no larger than the runs call for.
  claim if @is_full { is_budget_for(@runs, @budget) } else { @budget == 2 * longest_run }

pub fn History.new() -> History {
  claim result.size() == 0

  History {}
}

pub fn History.record(edit self, run: Span) {
  claim @runs[old @next] == min(run, longest_run)
  claim @follows(old self, run)

  var runs = @runs
  runs[@next] = u32(min(run, longest_run))
  is_full = @is_full or @next == history_size - 1
  budget: Budget = if is_full { budget_for(runs) } else { 2 * longest_run }
  self = History { runs, next: (@next + 1) % history_size, budget, is_full }
}

// How long the next run will probably take. It's the shorter of the last two, so that one spike
// doesn't lower the frame rate, and one quick run restores it.
pub fn History.expected(self) -> u32 {
  claim result == min(@run_at(0), @run_at(1))

  min(
    @runs[(@next + history_size - 1) % history_size],
    @runs[(@next + history_size - 2) % history_size],
  )
}

// About one run in 17 is longer than the 16 before it. The wider they spread, the further it may
// overshoot, so a quarter of their spread is added to the longest.
fn budget_for(runs: [u32; history_size]) -> Budget {
  claim every run in runs { run <= result }
  claim is_budget_for(runs, result)

  var shortest: u32 = longest_run, longest: u32 = 0
  for run in runs {
    shortest = min(shortest, run)
    longest = max(longest, run)
  }

  Int(longest) + (Int(longest) - shortest) / 4
}

// The rest is only for claims.

// How many runs it holds.
pub spec fn History.size(self) -> Int {
  if @is_full { history_size } else { @next }
}

// The run that `age` others have come after.
pub spec fn History.run_at(self, age: Int) -> Int {
  @runs[(@next - 1 - age).floor_mod(history_size)]
}

// Whether this is `before` with one more run, and without the oldest if there was no room.
pub spec fn History.follows(self, before: History, run: Int) -> Bool {
  @size() == min(before.size() + 1, 16)
    and @run_at(0) == min(run, longest_run)
    and every age in 1..16 { @run_at(age) == before.run_at(age - 1) }
}

// Whether a budget is the longest run, plus a quarter of the way from the shortest to the longest.
pub spec fn is_budget_for(runs: [u32], budget: Int) -> Bool {
  runs.min() is some(shortest)
    and runs.max() is some(longest)
    and budget == Int(longest) + (Int(longest) - shortest) / 4
}
