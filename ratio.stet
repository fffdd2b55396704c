// A usage-to-limit ratio in 16 bits, rounded upward.

must not panic

import half { F16 }

// Every finite F16 is a whole number of steps of 2^-24, so packing needs only integers. Dividing
// floats would round to the nearest, and could hide the last unit of a large usage.
const steps_in_one = 1 << 24
const past_finite = 65_536  // The first power of two that no finite F16 reaches.
const one_bits: u16 = 0x3c00
const infinity_bits: u16 = 0x7c00

// One user's record, which is an F16. It's never negative or a NaN, so records are ordered as their
// bits are. It holds the bits, since a loop over records that hold an F16 isn't vectorized.
pub type Ratio { half_bits: u16 } where half_bits <= infinity_bits

Ratio is Equal

// Returns the smallest F16 that isn't below usage / limit. That's zero if there's no usage, and
// otherwise infinity if the limit is zero or the ratio is above 65,504.
pub fn Ratio.pack(usage: u64, limit: u64) -> Ratio {
  claim result.covers(usage, limit)
  claim every other: Ratio {
    if other.covers(usage, limit) { result.bits() <= other.bits() }
  }

  claim result.is_over() == (usage > limit)
  claim (result.bits() == 0) == (usage == 0)
  claim if limit == 0 and usage > 0 { result.bits() == infinity_bits }

  with_bits(packed_bits(usage, limit))
}

// Whether the usage was above the limit. This is exact, since 1 is an F16.
pub fn Ratio.is_over(self) -> Bool { @bits() > one_bits }

pub fn Ratio.to_f16(self) -> F16 { F16.from_bits(@half_bits) }

pub fn Ratio.bits(self) -> u16 { @half_bits }

// Says which users a scan lists: those whose records are this one or higher.
pub type Threshold { pub readonly lowest: Ratio }

// Matches exactly the users whose usage is above their limit.
pub fn Threshold.over_limit() -> Threshold { Threshold { lowest: with_bits(one_bits + 1) } }

// Matches every user who has used at least part / whole of their limit, as in `at_least(90, 100)`.
// It also matches those who are so slightly below that share that they pack the same as it does.
pub fn Threshold.at_least(part: u64, whole: u64) -> Threshold {
  require whole > 0

  Threshold { lowest: Ratio.pack(part, whole) }
}

pub fn Threshold.matches(self, record: Ratio) -> Bool { record.bits() >= @lowest.bits() }

pub fn with_bits(bits: u16) -> Ratio {
  require bits <= infinity_bits

  Ratio { half_bits: bits }
}

// Many users have no usage, and a branch for them couldn't be predicted. So they take the same path
// as the others, and only a zero limit or a huge ratio leaves early.
inline fn packed_bits(usage: u64, limit: u64) -> u16 {
  if usage / past_finite >= limit {
    return if usage == 0 { 0 } else { infinity_bits }
  }

  // This is usage * steps_in_one / limit. The quotient fits in 64 bits, so it's one instruction.
  (steps, remainder) = (usage >> 40).div_wide(usage <<% 24, limit)
  prove steps * limit + remainder == usage * steps_in_one
  round_up_steps(steps + u64(Int(remainder != 0)))
}

// Returns the bits of the smallest F16 that is at least this many steps.
inline fn round_up_steps(steps: u64) -> u16 {
  require steps <= past_finite * steps_in_one

  claim result <= infinity_bits
  claim result == infinity_bits or steps_of(result) >= steps
  claim every lower: u16 {
    if lower < result { steps_of(lower) < steps }
  }

  // An F16 keeps 11 bits. Adding them carries the leading one into the exponent, which is also
  // right for a subnormal, which has none, and for a number that rounds up to a power of two. That
  // takes whatever is above 65,504 to infinity.
  dropped = (steps | 1024).bit_width() - 11
  kept = (Int(steps) + (1 << dropped) - 1) >> dropped
  u16(dropped * 1024 + kept)
}

// Whether this record is at least usage / limit, in exact arithmetic. This shares constants with
// the packing code, so proved.stet also measures a packed ratio against std's own floats.
pub spec fn Ratio.covers(self, usage: Int, limit: Int) -> Bool {
  @bits() == infinity_bits or steps_of(@bits()) * limit >= usage * steps_in_one
}

// The value of a finite F16 that isn't negative, in steps, as IEEE 754 defines it.
pub spec fn steps_of(bits: u16) -> Int {
  (exponent, fraction) = (Int(bits) / 1024, Int(bits) % 1024)
  if exponent == 0 { fraction } else { (1024 + fraction) << (exponent - 1) }
}
