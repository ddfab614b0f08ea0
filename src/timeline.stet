// The simulated clock, which starts at 0s: how far it runs, and how it's written.

// The longest Duration, about 36,000 years. Sums stop here instead of overflowing, so a time that
// reaches it means "never". std's `forever` won't do, since it's only 31 years.
pub const end_of_time = 1us * (1 << 60)

expect end_of_time + 1s == end_of_time

// Writes a simulated time as H:MM:SS.
pub fn clock_time(at: Duration) -> Text {
  seconds = at.seconds()
  "{seconds / 3600}:{(seconds / 60 % 60).zero_pad(2)}:{(seconds % 60).zero_pad(2)}"
}

test clock_time {
  0s    => "0:00:00"
  61.9s => "0:01:01"
  100h  => "100:00:00"
  3723s => "1:02:03"
}
