// Lists the users whose records match a threshold. A user is a position in the records.

must not panic

import ./ratio { Ratio, Threshold }

// One call's part of a scan. The call wrote `count` users to the start of its buffer, and the scan
// goes on from the user `next`. It's finished when that's the number of records.
pub data Batch { count: Size, next: Size }

// Reads one record at a time, and so defines what a scan lists.
pub fn scan_singly(
  records: [Ratio],
  threshold: Threshold,
  from: Size,
  edit found: [Size],
) -> Batch {
  require from <= records.size, found.size > 0

  claim never allocates
  claim never frees
  claim result.count <= found.size and from <= result.next <= records.size
  claim found[..result.count] == matching_users(records, threshold, from, result.next)
  claim result.next == records.size or (result.count == found.size and result.next > from)

  var count: Size = 0
  for user in from..records.size {
    invariant count <= found.size and count <= user - from
    invariant found[..count] == matching_users(records, threshold, from, user)

    if threshold.matches(records[user]) {
      if count == found.size { return Batch { count, next: user } }
      found[count] = user
      count += 1
    }
  }

  Batch { count, next: records.size }
}

// The users in from..to whose records match, in increasing order.
pub spec fn matching_users(records: [Ratio], threshold: Threshold, from: Int, to: Int) -> [Int] {
  range_list(from, to)
    .filter(user => records.get(user) is some(record) and threshold.matches(record))
}
