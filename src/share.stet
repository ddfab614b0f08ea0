// Exact fractions of the crew's time. Floating point would break ties between roles at random.

pub data Share { part: i128, whole: i128 } where 0 <= part <= whole and whole >= 1

// Rounds to the nearest whole percent, and a half up.
pub fn Share.percent(self) -> Int {
  claim 0 <= result <= 100
  claim (2 * result - 1) * @whole <= 200 * @part < (2 * result + 1) * @whole

  halves = i128(200).mul_div(@part, @whole, :floor) else never
  Int((halves + 1) / 2)
}

pub spec fn is_larger(a: Share, b: Share) -> Bool { a.part * b.whole > b.part * a.whole }

// Those products may not fit in an i128, so this scales one share to the other's whole.
pub fn Share.exceeds(self, other: Share) -> Bool {
  claim result == is_larger(self, other)

  scaled = other.whole.mul_div(@part, @whole, :ceiling) else never
  scaled > other.part
}
