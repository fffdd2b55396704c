// Packs each user's usage-to-limit ratio into a 16-bit record, for fast scans.

pub module

import ./ratio
import ./scans

pub type Ratio = ratio.Ratio
pub type Threshold = ratio.Threshold
pub type Batch = scans.Batch

// Writes the users whose records match to `found`, in increasing order, starting with the user
// `from`. It stops early if they don't all fit, so call it again from the batch's `next` until
// that's `records.size`.
pub fn scan(records: [Ratio], threshold: Threshold, from: Size, edit found: [Size]) -> Batch {
  require from <= records.size, found.size > 0

  claim same as scans.scan_singly
  claim never allocates
  claim never frees

  scans.scan_blocks(records, threshold, from, edit found)
}

// Does just what `scan` does, but reads two records at a time and needs no vector instructions.
pub fn scan_pairs(records: [Ratio], threshold: Threshold, from: Size, edit found: [Size]) -> Batch {
  require from <= records.size, found.size > 0

  claim same as scans.scan_singly
  claim never allocates
  claim never frees

  scans.scan_pairs(records, threshold, from, edit found)
}
