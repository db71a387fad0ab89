// A scheduling class that wakes a chain of drawing tasks just in time for each screen refresh.

pub module

must only panic explicitly
