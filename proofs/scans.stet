// Lemmas for scans that don't follow the single scan's loop.

part of scans

pub proof fn matching_users_join(
  records: [Ratio],
  threshold: Threshold,
  from: Int,
  middle: Int,
  to: Int,
) {
  require from <= middle <= to

  claim matching_users(records, threshold, from, to)
    == matching_users(records, threshold, from, middle)
      + matching_users(records, threshold, middle, to)
}

proof fn one_more_match(records: [Ratio], threshold: Threshold, from: Int, user: Int, to: Int) {
  require from <= user < to, is_match(records, threshold, user)

  claim matching_users(records, threshold, from, user).size
    < matching_users(records, threshold, from, to).size

  matching_users_join(records, threshold, from, user, to)
  prove matching_users(records, threshold, user, to).has(user)
}

// `is_batch` allows only one answer, so any scan that meets it is the same as the single scan.
pub proof fn batch_is_unique(
  records: [Ratio],
  threshold: Threshold,
  from: Int,
  before: [Size],
  found: [Size],
  batch: Batch,
  other_found: [Size],
  other: Batch,
) {
  require is_batch(records, threshold, from, before, found, batch)
  require is_batch(records, threshold, from, before, other_found, other)

  about is_batch(records, threshold, from, before, found, batch),
    is_batch(records, threshold, from, before, other_found, other)

  claim batch == other and found == other_found

  // If one stopped sooner, it was full and at a match, which the other would have had no room for.
  if batch.next < other.next {
    one_more_match(records, threshold, from, batch.next, other.next)
  }

  // The same goes the other way around.
  if other.next < batch.next {
    one_more_match(records, threshold, from, other.next, batch.next)
  }
}

// One scan can start a batch, and another finish it in the rest of the buffer.
pub proof fn parts_make_a_batch(
  records: [Ratio],
  threshold: Threshold,
  from: Int,
  before: [Size],
  started: [Size],
  start: Batch,
  found: [Size],
  rest: Batch,
  batch: Batch,
) {
  require start.count <= started.size, from <= start.next
  require started[..start.count] == matching_users(records, threshold, from, start.next)
  require started.size == before.size, found.size == before.size
  require every k in start.count..before.size { started[k] == before[k] }
  require every k in 0..start.count { found[k] == started[k] }
  require is_batch(
    records,
    threshold,
    start.next,
    started[start.count..],
    found[start.count..],
    rest,
  )
  require batch.count == start.count + rest.count, batch.next == rest.next

  claim is_batch(records, threshold, from, before, found, batch)

  matching_users_join(records, threshold, from, start.next, rest.next)
}
