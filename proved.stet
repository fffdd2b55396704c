// What the package promises about several calls, in terms of a user's full-precision numbers. This
// file and its parts are only here for their proofs, and the package's users can't import them.
// A promise is a function's claims. What follows those is its proof, whose lemmas are in proofs/.
//
// NOTES.md's rules come first in each file:
//   1, 2  packed_float_is_never_below, here
//   3     list_everyone_over and list_everyone_near, here
//   4     `same as scans.scan_singly`, on both scans in usage_ratios.stet
//   5     `never allocates` and `never frees`, on each call in usage_ratios.stet
//   6     no_crossing_is_missed and a_fresh_entry_is_level_zero, in proved_ladders.stet, and
//         no_restart_hides_a_crossing, in proved_saving.stet
//   7     put_back, in proved_ladders.stet
//   8     restart, in proved_saving.stet
//   9     no_changed_byte_loads, in proved_saving.stet, and both loads in usage_ratios.stet
//   10    no_other_ladder_hides_a_move, in proved_saving.stet

part proved_ladders, proved_saving
part proofs/packing, proofs/crossings, proofs/restarts

import crc
import half { F16 }

import ./halves { is_at_least, is_finite, is_infinity, units }
import ./ladders { Ladder, Line, Standing, is_ladder, is_made_of }
import ./layout
import ./looks { Move }
import ./ratio { Ratio, Threshold, steps_of }
import ./saving
import ./scans { Batch, matching_users }
import ./usage_ratios

pub data Account { usage: u64, limit: u64 }

// Whether a user has used part / whole of their limit. Zero usage is none of it, even of zero.
pub spec fn has_reached(usage: Int, limit: Int, part: Int, whole: Int) -> Bool {
  if usage == 0 { part == 0 } else { usage * whole >= part * limit }
}

// Rules 1 and 2: a packed ratio is never below the true one, and zero usage packs as zero. The
// claims on `Ratio.pack` measure a record with ratio.stet's own constants. These measure the float
// that a caller reads back, by what std says that it's worth.
pub proof fn packed_float_is_never_below(usage: u64, limit: u64) {
  spec packed = Ratio.pack(usage, limit).to_f16()
  claim is_at_least(packed, usage, limit)
  claim (is_finite(packed) and units(packed) == 0) == (usage == 0)
  claim is_infinity(packed) == (usage > limit * 65_504)
  claim (packed.to_f32() > 1.0) == (usage > limit)

  record_is_its_float(Ratio.pack(usage, limit))

  // The largest finite record.
  prove ratio.with_bits(0x7bff).covers(usage, limit) == (usage <= limit * 65_504)
}

// Rule 3, from full precision to the finished list: it has everyone who is over, and nobody else.
pub fn list_everyone_over(accounts: [Account], edit found: [Size]) -> List<Size> {
  require found.size > 0

  claim every user, account in accounts { result.has(user) == (account.usage > account.limit) }

  records = accounts.map(account => Ratio.pack(account.usage, account.limit))
  scan_to_the_end(records, Threshold.over_limit(), edit found)
}

// Rule 3, for a share of the limit: the finished list misses nobody who has reached it.
pub fn list_everyone_near(
  accounts: [Account],
  part: u64,
  whole: u64,
  edit found: [Size],
) -> List<Size> {
  require whole > 0, found.size > 0

  claim every user, account in accounts {
    if has_reached(account.usage, account.limit, part, whole) { result.has(user) }
  }

  records = accounts.map(account => Ratio.pack(account.usage, account.limit))
  threshold = Threshold.at_least(part, whole)
  prove every user, account in accounts {
    if has_reached(account.usage, account.limit, part, whole) { threshold.matches(records[user]) }
  } by {
    who_a_share_matches(account.usage, account.limit, part, whole)
  }

  scan_to_the_end(records, threshold, edit found)
}

// The rest are README.md's further promises about packing and scans.

// Goes through the batches as a caller does. That ends, and lists each matching user once, in
// order.
pub fn scan_to_the_end(records: [Ratio], threshold: Threshold, edit found: [Size]) -> List<Size> {
  require found.size > 0

  claim terminates
  claim result == matching_users(records, threshold, 0, records.size)

  var users = List<Size>(), from: Size = 0
  while from < records.size {
    decreases records.size - from

    batch = usage_ratios.scan(records, threshold, from, edit found)
    proof scans.matching_users_join(records, threshold, 0, from, batch.next)
    users.extend(found[..batch.count])
    from = batch.next
  }

  users
}

pub proof fn packed_float_is_the_smallest(usage: u64, limit: u64, other: F16) {
  require is_finite(other), is_at_least(other, usage, limit)

  spec packed = Ratio.pack(usage, limit).to_f16()
  claim is_finite(packed) and units(packed) <= units(other)

  record_is_its_float(Ratio.pack(usage, limit))
  record_is_its_float(ratio.with_bits(other.bits()))
}

pub proof fn over_limit_is_exact(usage: u64, limit: u64) {
  claim Threshold.over_limit().matches(Ratio.pack(usage, limit)) == (usage > limit)
}

// Exactly who is matched, for every user and every share. So a share of zero matches everyone, and
// no other matches zero usage, which alone packs as zero.
pub proof fn who_a_share_matches(usage: u64, limit: u64, part: u64, whole: u64) {
  require whole > 0

  spec record = Ratio.pack(usage, limit)
  claim Threshold.at_least(part, whole).matches(record)
    == (has_reached(usage, limit, part, whole) or record == Ratio.pack(part, whole))

  if has_reached(usage, limit, part, whole) {
    if usage > 0 { reaching_a_share_matches_it(usage, limit, part, whole) }
  } else if usage > 0 {
    // The share's record covers this user too, so theirs is no higher.
    prove Ratio.pack(part, whole).covers(usage, limit)
  }
}

// A user who is matched has used more than 99.9% of the share, if that's in the F16s' normal range.
pub proof fn nobody_far_is_matched(usage: u64, limit: u64, part: u64, whole: u64) {
  require whole > 0, whole <= part * 16_384, part <= whole * 65_504

  claim if Threshold.at_least(part, whole).matches(Ratio.pack(usage, limit)) {
    usage * whole * 1000 > part * limit * 999
  }

  lowest = Threshold.at_least(part, whole).lowest

  // The user's ratio is above the record below the threshold's, which is within 0.1% of it.
  below = ratio.with_bits(lowest.bits() - 1)
  prove steps_of(below.bits()) * 1000 >= steps_of(lowest.bits()) * 999
  if Ratio.pack(usage, limit).bits() >= lowest.bits() {
    prove steps_of(below.bits()) * 1000 * whole >= part * 999 * (1 << 24)
    prove steps_of(below.bits()) * limit * whole < usage * whole * (1 << 24)
  }
}

// Below that range the F16s are 2^-24 apart, so a user who is matched is less than that short.
pub proof fn nobody_far_is_matched_by_a_tiny_share(usage: u64, limit: u64, part: u64, whole: u64) {
  require part > 0, whole > part * 16_384

  claim if Threshold.at_least(part, whole).matches(Ratio.pack(usage, limit)) {
    (part * limit - usage * whole) * (1 << 24) < limit * whole
  }

  // The threshold is at most the smallest normal F16, and the user is above the record below it.
  lowest = Threshold.at_least(part, whole).lowest
  prove ratio.with_bits(1024).covers(part, whole)
  below = ratio.with_bits(lowest.bits() - 1)
  if Ratio.pack(usage, limit).bits() >= lowest.bits() {
    prove steps_of(below.bits()) * limit * whole < usage * whole * (1 << 24)
  }
}

// Above that range, the share's size makes no difference.
pub proof fn a_huge_share_matches_just_infinity(usage: u64, limit: u64, part: u64, whole: u64) {
  require whole > 0, part > whole * 65_504

  spec record = Ratio.pack(usage, limit)
  claim Threshold.at_least(part, whole).matches(record) == is_infinity(record.to_f16())
  claim Threshold.at_least(part, whole).matches(record) == (usage > limit * 65_504)

  packed_float_is_never_below(usage, limit)
  record_is_its_float(Ratio.pack(usage, limit))
  record_is_its_float(Ratio.pack(part, whole))
}
