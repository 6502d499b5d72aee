// A time-partitioning kernel for a simulated computer.

pub module
