// Rules about several calls, in terms of a user's full-precision numbers. This file is only here
// for its proofs, and the package's users can't import it.
import ./ratio { Ratio, Threshold, steps_of }
import ./scans { matching_users }
import ./usage_ratios

pub proof fn over_limit_is_exact(usage: u64, limit: u64) {
  claim Threshold.over_limit().matches(Ratio.pack(usage, limit)) == (usage > limit)
}

pub proof fn nobody_near_is_missed(usage: u64, limit: u64, part: u64, whole: u64) {
  require whole > 0, usage > 0 or limit > 0

  claim if usage * whole >= part * limit {
    Threshold.at_least(part, whole).matches(Ratio.pack(usage, limit))
  }

  // The user's record covers the share, and the threshold is the smallest record that does.
  if usage * whole >= part * limit { prove Ratio.pack(usage, limit).covers(part, whole) }
}

// A user who is matched has used more than 99.9% of the share, if that's in the F16s' normal range.
pub proof fn nobody_far_is_matched(usage: u64, limit: u64, part: u64, whole: u64) {
  require whole > 0, whole <= part * 16_384, part <= whole * 65_504

  claim if Threshold.at_least(part, whole).matches(Ratio.pack(usage, limit)) {
    usage * whole * 1000 > part * limit * 999
  }

  lowest = Threshold.at_least(part, whole).lowest

  // The user's ratio is above the record below the threshold's, which is within 0.1% of it.
  below = ratio.with_bits(lowest.bits() - 1)
  prove steps_of(below.bits()) * 1000 >= steps_of(lowest.bits()) * 999
  if Ratio.pack(usage, limit).bits() >= lowest.bits() {
    prove steps_of(below.bits()) * 1000 * whole >= part * 999 * (1 << 24)
    prove steps_of(below.bits()) * limit * whole < usage * whole * (1 << 24)
  }
}

// Goes through the batches as a caller does. That ends, and lists each matching user once, in
// order.
pub fn scan_to_the_end(records: [Ratio], threshold: Threshold, edit found: [Size]) -> List<Size> {
  require found.size > 0

  claim terminates
  claim result == matching_users(records, threshold, 0, records.size)

  var users = List<Size>(), from: Size = 0
  while from < records.size {
    decreases records.size - from

    batch = usage_ratios.scan(records, threshold, from, edit found)
    proof matching_users_join(records, threshold, from, batch.next)
    users.extend(found[..batch.count])
    from = batch.next
  }

  users
}

proof fn matching_users_join(records: [Ratio], threshold: Threshold, middle: Int, end: Int) {
  require 0 <= middle <= end

  claim matching_users(records, threshold, 0, end)
    == matching_users(records, threshold, 0, middle)
      + matching_users(records, threshold, middle, end)
}

pub data Account { usage: u64, limit: u64 }

// From full precision to the finished list: it has everyone who is over, and nobody else.
pub fn list_everyone_over(accounts: [Account], edit found: [Size]) -> List<Size> {
  require found.size > 0

  claim every user, account in accounts { result.has(user) == (account.usage > account.limit) }

  records = accounts.map(account => Ratio.pack(account.usage, account.limit))
  scan_to_the_end(records, Threshold.over_limit(), edit found)
}
