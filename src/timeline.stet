// The extent of the simulated clock, which starts at 0s.

// The longest Duration, about 36,000 years. Sums stop here instead of overflowing, so a time that
// reaches it means "never". std's `forever` won't do, since it's only 31 years.
pub const end_of_time = 1us * (1 << 60)

expect end_of_time + 1s == end_of_time
