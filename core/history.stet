// A task's recent running times, in 64 bytes, and what they say about its next run.
import ./units { Span }

pub const history_size = 16

// Longer runs are recorded as this, about 4.3 s. No plan looks that far ahead.
const longest_run = 0xffff_ffff

pub type Budget = Int where 0 <= it <= 2 * longest_run

pub type History {
  runs: [u32; history_size] = [0; history_size],
  next: Int = 0,

  // The time to set aside for the next run. Until the history is full, it's more than any plan has.
  pub readonly budget: Budget = 2 * longest_run,
  is_full: Bool = false,
} where 0 <= next < history_size
  // There's always time for a repeat of any recent run.
  claim every run in @runs { run <= @budget }

pub fn History.new() -> History { History {} }

pub fn History.record(edit self, run: Span) {
  claim @runs[old @next] == min(run, longest_run)

  var runs = @runs
  runs[@next] = u32(min(run, longest_run))
  is_full = @is_full or @next == history_size - 1
  budget: Budget = if is_full { budget_for(runs) } else { 2 * longest_run }
  self = History { runs, next: (@next + 1) % history_size, budget, is_full }
}

// How long the next run will probably take. It's the shorter of the last two, so that one spike
// doesn't lower the frame rate, and one quick run restores it.
pub fn History.expected(self) -> u32 {
  min(
    @runs[(@next + history_size - 1) % history_size],
    @runs[(@next + history_size - 2) % history_size],
  )
}

// About one run in 17 is longer than the 16 before it. The wider they spread, the further it may
// overshoot, so a quarter of their spread is added to the longest.
fn budget_for(runs: [u32; history_size]) -> Budget {
  claim every run in runs { run <= result }

  var shortest: u32 = longest_run, longest: u32 = 0
  for run in runs {
    shortest = min(shortest, run)
    longest = max(longest, run)
  }

  Int(longest) + (Int(longest) - shortest) / 4
}
