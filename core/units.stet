// The package counts time in whole nanoseconds, as a kernel does.

// A reading of the host's monotonic clock. The range lasts 146 years, and leaves room in an Int for
// plans that reach past it.
pub type Time = Int where 0 <= it <= 1 << 62

// The time from one reading to a later one.
pub type Span = Int where 0 <= it <= 1 << 62

// The fixed-point fit has room for displays from 1 Hz to 10 kHz. The longest period is 5% over
// a second, since a real display's clock may be slow.
pub const min_period = 100_000
pub const max_period = 1_050_000_000

// The time from one refresh to the next.
pub type Period = Int where min_period <= it <= max_period
