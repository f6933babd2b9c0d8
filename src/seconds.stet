// Times and lengths as exact fractions of a second, of any size and precision.
import big { Nat }

// `count` ticks of a clock that has `rate` ticks in a second. The fraction isn't reduced, so use
// `compare` and not `==` to see whether two are the same time.
pub data Seconds { count: Nat, rate: Nat } where not rate.is_zero()

// What times mean is stated by cross-multiplying, in whole numbers that have no limit.
pub spec fn is_before(a: Seconds, b: Seconds) -> Bool {
  a.count.value() * b.rate.value() < b.count.value() * a.rate.value()
}

pub spec fn is_same(a: Seconds, b: Seconds) -> Bool {
  a.count.value() * b.rate.value() == b.count.value() * a.rate.value()
}

// Whether a + b is exactly `total`.
pub spec fn is_sum(a: Seconds, b: Seconds, total: Seconds) -> Bool {
  (a.count.value() * b.rate.value() + b.count.value() * a.rate.value()) * total.rate.value()
    == total.count.value() * a.rate.value() * b.rate.value()
}

pub fn Seconds.of(count: u64, rate: u64 = 1) -> Seconds {
  require rate > 0
  claim result.count.value() == count and result.rate.value() == rate

  Seconds { count: Nat.from_u64(count), rate: Nat.from_u64(rate) }
}

// Returns -1, 0 or 1, as this time is before, the same as or after the other.
pub fn Seconds.compare(self, other: Seconds) -> Int {
  claim result == if is_before(self, other) { -1 } else if is_same(self, other) { 0 } else { 1 }

  if @rate.compare(other.rate) == 0 { return @count.compare(other.count) }
  @count.mul(other.rate).compare(other.count.mul(@rate))
}

pub fn Seconds.plus(self, other: Seconds) -> Seconds {
  claim is_sum(self, other, result)
  claim not is_before(result, self)

  if @rate.compare(other.rate) == 0 {
    return Seconds { count: @count.add(other.count), rate: @rate }
  }

  Seconds { count: @count.mul(other.rate).add(other.count.mul(@rate)), rate: @rate.mul(other.rate) }
}

// Returns how long after `earlier` this time is, or none if it's before it.
pub fn Seconds.since(self, earlier: Seconds) -> Seconds? {
  claim (result is none) == is_before(self, earlier)
  claim if result is some(length) { is_sum(earlier, length, self) }

  count = try @count.mul(earlier.rate).checked_sub(earlier.count.mul(@rate))
  Seconds { count, rate: @rate.mul(earlier.rate) }
}

// Returns by how much this time is past `limit`, or none if it's at the limit or before it.
pub fn Seconds.excess_over(self, limit: Seconds) -> Seconds? {
  claim (result is not none) == is_before(limit, self)
  claim if result is some(excess) { is_sum(limit, excess, self) }

  if @compare(limit) > 0 { @since(limit) } else { none }
}

pub proof fn order_is_transitive(a: Seconds, b: Seconds, c: Seconds) {
  require not is_before(b, a), not is_before(c, b)

  claim not is_before(c, a)
  claim if is_before(a, b) or is_before(b, c) { is_before(a, c) }
}

// A sum has one value, however it's written.
pub proof fn sums_agree(a: Seconds, b: Seconds, total: Seconds, other: Seconds) {
  require is_sum(a, b, total)
  claim is_sum(a, b, other) == is_same(total, other)

  // a + b is top / bottom.
  top = a.count.value() * b.rate.value() + b.count.value() * a.rate.value()
  bottom = a.rate.value() * b.rate.value()
  equal_fractions_agree(
    top,
    bottom,
    total.count.value(),
    total.rate.value(),
    other.count.value(),
    other.rate.value(),
  )
}

proof fn equal_fractions_agree(a: Int, a_rate: Int, b: Int, b_rate: Int, c: Int, c_rate: Int) {
  require a_rate > 0, b_rate > 0, c_rate > 0, a * b_rate == b * a_rate
  claim (a * c_rate == c * a_rate) == (b * c_rate == c * b_rate)
}

pub proof fn sameness_is_transitive(a: Seconds, b: Seconds, c: Seconds) {
  claim if is_same(a, b) and is_same(b, c) { is_same(a, c) }
}
