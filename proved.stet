// Rules about several calls, in terms of a user's full-precision numbers. This file is only here
// for its proofs, and the package's users can't import it.
import ./ratio { Ratio, Threshold, steps_of }

pub proof fn over_limit_is_exact(usage: u64, limit: u64) {
  claim Threshold.over_limit().matches(Ratio.pack(usage, limit)) == (usage > limit)
}

pub proof fn nobody_near_is_missed(usage: u64, limit: u64, part: u64, whole: u64) {
  require whole > 0, usage > 0 or limit > 0

  claim if usage * whole >= part * limit {
    Threshold.at_least(part, whole).matches(Ratio.pack(usage, limit))
  }
}

// A user who is matched has used more than 99.9% of the share, if that's in the F16s' normal range.
pub proof fn nobody_far_is_matched(usage: u64, limit: u64, part: u64, whole: u64) {
  require whole > 0, whole <= part * 16_384, part <= whole * 65_504

  claim if Threshold.at_least(part, whole).matches(Ratio.pack(usage, limit)) {
    usage * whole * 1000 > part * limit * 999
  }

  lowest = Threshold.at_least(part, whole).lowest

  // The user's ratio is above the record below the threshold's, which is within 0.1% of it.
  below = ratio.with_bits(lowest.bits() - 1)
  prove steps_of(below.bits()) * 1000 >= steps_of(lowest.bits()) * 999
  if Ratio.pack(usage, limit).bits() >= lowest.bits() {
    prove steps_of(below.bits()) * 1000 * whole >= part * 999 * (1 << 24)
    prove steps_of(below.bits()) * limit * whole < usage * whole * (1 << 24)
  }
}
