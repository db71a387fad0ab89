// Running totals of refreshes, input delay and response time.
import ./units { Span }

// A frame's input delay runs from the wakeup of its first stage to the refresh that shows it.
pub type Report {
  pub readonly shown: Int = 0,   // Refreshes with a new frame.
  pub readonly missed: Int = 0,  // Refreshes that repeated the old picture, and weren't idle.
  pub readonly idle: Int = 0,    // Refreshes that no new frame was wanted for.
  pub readonly late: Int = 0,    // Frames that were shown after the refresh they were planned for.
  pub readonly worst_delay: Span? = none,
  total_delay: i128 = 0,

  // These only count the frames that served a request.
  pub readonly worst_response: Span? = none,
  total_response: i128 = 0,
  responses: Int = 0,
}
  claim 0 <= @late <= @shown and @missed >= 0 and @idle >= 0
  claim 0 <= @total_delay <= @shown * (@worst_delay else 0)
  claim @responses >= 0 and 0 <= @total_response <= @responses * (@worst_response else 0)

pub fn Report.new() -> Report { Report {} }

// It's none until a frame has been shown.
pub fn Report.mean_delay(self) -> Span? {
  claim (result is none) == (@shown == 0)
  claim if result is some(mean) { mean * @shown <= @total_delay < (mean + 1) * @shown }

  if @shown == 0 { return none }
  Span(@total_delay / @shown)
}

// It's none until a frame that served a request has been shown.
pub fn Report.mean_response(self) -> Span? {
  claim (result is none) == (@responses == 0)
  claim if result is some(mean) {
    mean * @responses <= @total_response < (mean + 1) * @responses
  }

  if @responses == 0 { return none }
  Span(@total_response / @responses)
}

pub fn Report.add_frame(edit self, delay: Span, is_late: Bool) {
  @shown += 1
  if is_late { @late += 1 }
  @total_delay += delay
  @worst_delay = max(@worst_delay else 0, delay)
}

pub fn Report.add_response(edit self, time: Span) {
  @responses += 1
  @total_response += time
  @worst_response = max(@worst_response else 0, time)
}

pub fn Report.add_miss(edit self) { @missed += 1 }
pub fn Report.add_idle(edit self) { @idle += 1 }

// These are only for claims.
pub spec fn Report.sum_of_delays(self) -> Int { @total_delay }
pub spec fn Report.sum_of_responses(self) -> Int { @total_response }
pub spec fn Report.count_of_responses(self) -> Int { @responses }
