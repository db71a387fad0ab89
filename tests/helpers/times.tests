// Tests count in nanoseconds, as the scheduler does.

pub const us = 1000
pub const ms = 1000 * us
pub const second = 1000 * ms
