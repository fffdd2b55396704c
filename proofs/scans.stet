// Lemmas for scans that don't follow the single scan's steps.

part of scans

pub proof fn rank_grows(records: [Ratio], threshold: Threshold, user: Int, later: Int) {
  require user < later, is_match(records, threshold, user)

  claim rank(records, threshold, user) < rank(records, threshold, later)
}

// `is_batch` allows only one answer, so any scan that meets it is the same as the single scan.
pub proof fn batch_is_unique(
  records: [Ratio],
  threshold: Threshold,
  from: Int,
  before: [Size],
  found: [Size],
  batch: Batch,
  other_found: [Size],
  other: Batch,
) {
  require is_batch(records, threshold, from, before, found, batch)
  require is_batch(records, threshold, from, before, other_found, other)

  about is_batch(records, threshold, from, before, found, batch),
    is_batch(records, threshold, from, before, other_found, other)

  claim batch == other and found == other_found

  if batch.next < other.next { rank_grows(records, threshold, batch.next, other.next) }
  if other.next < batch.next { rank_grows(records, threshold, other.next, batch.next) }
  prove batch.next == other.next and batch.count == other.count
  prove every k in 0..batch.count { found[k] == other_found[k] } by {
    if found[k] < other_found[k] { rank_grows(records, threshold, found[k], other_found[k]) }
    if other_found[k] < found[k] { rank_grows(records, threshold, other_found[k], found[k]) }
  }
}

// One scan can start a batch, and another finish it in the rest of the buffer.
pub proof fn parts_make_a_batch(
  records: [Ratio],
  threshold: Threshold,
  from: Int,
  before: [Size],
  started: [Size],
  start: Batch,
  found: [Size],
  rest: Batch,
  batch: Batch,
) {
  require lists(records, threshold, from, start.next, started, start.count)
  require started.size == before.size, found.size == before.size
  require every k in start.count..before.size { started[k] == before[k] }
  require every k in 0..start.count { found[k] == started[k] }
  require is_batch(
    records,
    threshold,
    start.next,
    started[start.count..],
    found[start.count..],
    rest,
  )
  require batch.count == start.count + rest.count, batch.next == rest.next

  claim is_batch(records, threshold, from, before, found, batch)

  prove every k in start.count..found.size { found[k] == found[start.count..][k - start.count] }
}
