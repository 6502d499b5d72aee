// The numbers that the whole kernel shares. Their limits only keep sums of times within 64 bits.

// At a billion ticks a second, the clock gets here after 146 years.
pub const last_tick = 1 << 62
pub const longest_span = 1 << 56

// A point in time, counted from startup.
pub type Tick = Int where 0 <= it <= last_tick

// A point in time for claims, which may be later than the clock can count.
pub spec data Instant { tick: Int }

// A length of time, in ticks.
pub type Span = Int where 1 <= it <= longest_span

// The most steps that a start-up task's job may take.
pub type StepLimit = Int where it >= 1
