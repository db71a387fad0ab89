// Gathers the rules that are proved for any series of calls. Each subject has a file in proofs/,
// and a claim about one call is on its function. The package's users can't import this file.
part proofs/budget, proofs/frames, proofs/on_demand, proofs/rates, proofs/report
part proofs/stated, proofs/steady

import ./core/history { History, is_budget_for }
import ./core/rhythm { Rhythm }
import ./framesched { Frame, Mode, Period, Report, Scheduler, Span, Stage, Time }
import ./proofs/bits {
  is_subset, latest_run, shift_in, shifting_keeps_subsets, shifting_lengthens_the_run,
}

// A call that a host can make.
pub type Call =
  | pick(Time)
  | finish(Time, Stage)
  | refresh(Time, Time)
  | request(Time)
  | set_mode(Time, Mode)
  | state_period(Time, Period)
  | take_report
