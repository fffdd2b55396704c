// Lists the users whose records match a threshold. A user is a position in the records.

must not panic

part proofs/scans

import half { F16Pair }
import masks

import ./blocks { block_mask, block_size }
import ./ratio { Ratio, Threshold }

// One call's part of a scan. The call wrote `count` users to the start of its buffer, and the scan
// goes on from the user `next`. It's finished when that's the number of records.
pub data Batch { count: Size, next: Size }

// Reads one record at a time. The other scans are proved to be the same as this one.
pub fn scan_singly(
  records: [Ratio],
  threshold: Threshold,
  from: Size,
  edit found: [Size],
) -> Batch {
  require from <= records.size, found.size > 0

  claim never allocates
  claim never frees
  claim is_batch(records, threshold, from, old found, found, result)

  // So going through the batches comes to an end.
  claim result.next == records.size or result.next > from

  var count: Size = 0
  for user in from..records.size {
    // The buffer has every match before this user.
    invariant found[..count] == matching_users(records, threshold, from, user)

    if threshold.matches(records[user]) {
      if count == found.size { return Batch { count, next: user } }
      found[count] = user
      count += 1
    }
  }

  Batch { count, next: records.size }
}

// Finishes a batch of the public `scan_pairs`, from wherever chunks.stet stopped. It reads two
// records at a time, and tests both with one addition.
pub fn finish_in_pairs(
  records: [Ratio],
  threshold: Threshold,
  from: Size,
  edit found: [Size],
) -> Batch {
  require from <= records.size, found.size > 0

  claim same as scan_singly
  claim Threshold.matches.calls.size <= 1
  claim never allocates
  claim never frees

  var count: Size = 0, at = from
  while at + 2 <= records.size {
    // The single scan is in this same state when it gets to `at`.
    invariant from <= at <= records.size and count <= found.size
    invariant count == scan_singly.after(at - from).count
    invariant found == scan_singly.after(at - from).found

    flags = pair_flags(F16Pair.of(records[at].to_f16(), records[at + 1].to_f16()), threshold)
    if (flags & first_flag) != 0 {
      if count == found.size { return Batch { count, next: at } }
      found[count] = at
      count += 1
    }

    if (flags & second_flag) != 0 {
      if count == found.size { return Batch { count, next: at + 1 } }
      found[count] = at + 1
      count += 1
    }

    at += 2
  }

  if at < records.size and threshold.matches(records[at]) {
    if count == found.size { return Batch { count, next: at } }
    found[count] = at
    count += 1
  }

  Batch { count, next: records.size }
}

const first_flag: u32 = 0x8000
const second_flag: u32 = 0x8000_0000

// Returns a flag for each record of a pair that matches. A record's sign bit is clear, so adding
// what the threshold lacks of 0x8000 sets that bit just when the record matches, and never carries.
pub inline fn pair_flags(pair: F16Pair, threshold: Threshold) -> u32 {
  proved require pair.first().bits() < 0x8000 and pair.second().bits() < 0x8000

  claim ((result & first_flag) != 0) == (pair.first().bits() >= threshold.lowest.bits())
  claim ((result & second_flag) != 0) == (pair.second().bits() >= threshold.lowest.bits())

  lack = (first_flag - threshold.lowest.bits()) * 0x1_0001
  (pair.bits() +% lack) & (first_flag | second_flag)
}

// Finishes a batch of the public `scan`, from wherever chunks.stet stopped. It tests a block of
// records with vector instructions, and then visits only those that match.
pub simd fn finish_in_blocks(
  records: [Ratio],
  threshold: Threshold,
  from: Size,
  edit found: [Size],
) -> Batch {
  require from <= records.size, found.size > 0

  claim same as scan_singly
  claim never allocates
  claim never frees

  var count: Size = 0, at = from
  while at < records.size {
    invariant from <= at <= records.size and count <= found.size
    invariant count == scan_singly.after(at - from).count
    invariant found == scan_singly.after(at - from).found

    end = min(at + block_size, records.size)
    var unlisted = block_mask(records, at, (_, record) => threshold.matches(record))

    // For the proof: the users before `next` are done, and the mask has the block's other matches.
    spec var next = at
    while unlisted != 0 {
      invariant count <= found.size
      invariant count == scan_singly.after(next - from).count
      invariant found == scan_singly.after(next - from).found
      invariant blocks.has_rest(unlisted, at, next, end, i => is_match(records, threshold, i))

      proof blocks.nobody_is_passed(unlisted, at, next, end, i => is_match(records, threshold, i))
      user = at + masks.first_set_bit(unlisted)

      // The single scan passes over the users in between, and lists none of them.
      prove every i in next..user + 1 {
        count == scan_singly.after(i - from).count and found == scan_singly.after(i - from).found
      }

      if count == found.size { return Batch { count, next: user } }
      found[count] = user
      count += 1
      unlisted = masks.clear_first_set_bit(unlisted)
      spec next = user + 1
    }

    // The single scan lists nobody in the rest of the block either.
    proof blocks.nobody_is_passed(unlisted, at, next, end, i => is_match(records, threshold, i))
    prove every i in next..end + 1 {
      count == scan_singly.after(i - from).count and found == scan_singly.after(i - from).found
    }

    at = end
  }

  Batch { count, next: records.size }
}

// The users in from..to whose records match, in increasing order.
pub spec fn matching_users(records: [Ratio], threshold: Threshold, from: Int, to: Int) -> [Int] {
  range_list(from, to).filter(user => is_match(records, threshold, user))
}

pub spec fn is_match(records: [Ratio], threshold: Threshold, user: Int) -> Bool {
  0 <= user < records.size and threshold.matches(records[user])
}

// All that a call of a scan does, to a buffer that held `before`. Every scan is held to this.
pub spec fn is_batch(
  records: [Ratio],
  threshold: Threshold,
  from: Int,
  before: [Size],
  found: [Size],
  batch: Batch,
) -> Bool {
  batch.count <= found.size
    and found.size == before.size
    and from <= batch.next <= records.size
    and found[..batch.count] == matching_users(records, threshold, from, batch.next)
    and found[batch.count..] == before[batch.count..]
    and (batch.next == records.size
      or (batch.count == found.size and is_match(records, threshold, batch.next)))
}
