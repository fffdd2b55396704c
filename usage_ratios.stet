// Packs each user's usage-to-limit ratio into a 16-bit record, for fast scans.

pub module

must not panic
must terminate
must be proved

import ./chunks
import ./counts
import ./ladders
import ./layout
import ./looks
import ./ratio
import ./saving
import ./scans

pub type Ratio = ratio.Ratio
pub type Threshold = ratio.Threshold
pub type Batch = scans.Batch
pub type Line = ladders.Line
pub type Ladder = ladders.Ladder
pub type LadderError = ladders.LadderError
pub type Standing = ladders.Standing
pub type Move = looks.Move
pub type LevelCount = counts.LevelCount
pub type Counts = counts.Counts
pub type LoadError = saving.LoadError

// Writes the users whose records match to `found`, in increasing order, starting with the user
// `from`. It stops early if they don't all fit, so call it again from the batch's `next` until
// that's `records.size`. The rest of `found` is left as it was.
pub fn scan(records: [Ratio], threshold: Threshold, from: Size, edit found: [Size]) -> Batch {
  require from <= records.size, found.size > 0

  claim same as scans.scan_singly
  claim scans.is_batch(records, threshold, from, old found, found, result)

  claim never panics
  claim terminates
  claim never allocates
  claim never frees

  chunks.scan_chunks(records, threshold, from, edit found, :singly)
}

// Does just what `scan` does, but reads two records at a time, and tests both with one addition.
pub fn scan_pairs(records: [Ratio], threshold: Threshold, from: Size, edit found: [Size]) -> Batch {
  require from <= records.size, found.size > 0

  claim same as scans.scan_singly
  claim scans.is_batch(records, threshold, from, old found, found, result)

  claim never panics
  claim terminates
  claim never allocates
  claim never frees

  // The answers would be the same if it went singly. Only an odd record at the end is tested alone.
  claim Threshold.matches.calls.size <= 1

  chunks.scan_chunks(records, threshold, from, edit found, :in_pairs)
}

// Writes the users whose standing isn't the one in `memory`, or is borderline, to `found`, and
// remembers their present standings. It goes in batches from the user `from`, just as `scan` does.
// The memory has an entry for each record, which starts as `Standing.fresh()`. If you fail to act
// on a move, put its `remembered` straight back, and it's as if the look hadn't passed that user.
pub fn look(
  records: [Ratio],
  ladder: Ladder,
  edit memory: [Standing],
  from: Size,
  edit found: [Move],
) -> Batch {
  require from <= records.size, found.size > 0, memory.size == records.size

  // This allows only one answer. With `same as` here, a caller would have to prove the `require`.
  claim looks.is_look(records, ladder, old memory, memory, from, old found, found, result)

  claim never panics
  claim terminates
  claim never allocates
  claim never frees

  looks.look_blocks(records, ladder, edit memory, from, edit found)
}

// Counts the users at each level, from 0 to `ladder.size`. The counts above that are zero.
pub fn count(records: [Ratio], ladder: Ladder) -> Counts {
  claim every level, counted in result { counts.is_count(records, ladder, level, counted) }

  claim never panics
  claim terminates
  claim never allocates
  claim never frees

  counts.count(records, ladder)
}

// How many bytes a saved memory of this many users takes.
pub fn saved_size(users: Size) -> Size {
  claim users <= 2 * (result - 32) <= users + 1

  saving.saved_size(users)
}

// Writes `memory` to `bytes`, with two users in each, a header and a checksum. `ladder` is the one
// that the memory has been used with. README.md gives the layout.
pub fn save(memory: [Standing], ladder: Ladder, edit bytes: [u8]) {
  require bytes.size == saved_size(memory.size)

  claim layout.file_holds(bytes, ladder, memory)

  claim never panics
  claim terminates
  claim never allocates
  claim never frees

  saving.save(memory, ladder, edit bytes)
}

// Overwrites `memory`, which needs as many entries as were saved, with the standings in `bytes`.
// Each is as it was saved, except that a user at level 8 always comes back borderline. So does
// everyone above level 0, if `ladder` isn't the same as the saved one. It fails if the bytes are
// damaged, and a failure leaves the memory as it was.
pub fn load(bytes: [u8], ladder: Ladder, edit memory: [Standing]) fails LoadError {
  claim succeeds == layout.is_valid_file(bytes, memory.size)
  claim if succeeds {
    layout.is_loaded_from_file(bytes, ladder, memory)
  } else {
    memory == old memory
  }

  claim never panics
  claim terminates
  claim never allocates
  claim never frees

  saving.load(bytes, ladder, edit memory)
}

// Loads bytes that were saved in the earlier layout, which has just the standings. It can't tell
// whether they're damaged, or which ladder they're for.
pub fn load_headerless(bytes: [u8], edit memory: [Standing]) fails LoadError {
  claim succeeds == layout.is_valid_body(bytes, memory.size)
  claim if succeeds { layout.is_read_from_body(bytes, memory) } else { memory == old memory }

  claim never panics
  claim terminates
  claim never allocates
  claim never frees

  saving.load_headerless(bytes, edit memory)
}
