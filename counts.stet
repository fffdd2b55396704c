// Counts the users at each level of a ladder.

must not panic

import ./ladders { Ladder, is_past, max_lines }
import ./ratio { Ratio }

// How many users are at one level, and how many of those are borderline.
pub data LevelCount { users: Size, borderline: Size }

// There's a count for each level that any ladder can have.
pub type Counts = [LevelCount; max_lines + 1]

// With vectors, it's much quicker to count the records past each cut than to sort them into levels.
// A level's users are then the difference between two of those counts.
pub fn count(records: [Ratio], ladder: Ladder) -> Counts {
  past = count_past_cuts(records, ladder)

  var counts = [LevelCount { users: 0, borderline: 0 }; max_lines + 1]
  counts[0].users = records.size - past[0]
  for line in 0..ladder.size {
    above = if line + 1 < ladder.size { past[2 * line + 2] } else { 0 }
    counts[line + 1] = LevelCount {
      users: past[2 * line] - above,
      borderline: past[2 * line] - past[2 * line + 1],
    }
  }

  counts
}

// A chunk is read once for each cut. It's small, so that the next ones load in the meantime.
const chunk_size = 512
const prefetch_distance = 4096

simd fn count_past_cuts(records: [Ratio], ladder: Ladder) -> [Size; 2 * max_lines] {
  var past: [Size; 2 * max_lines] = [0; 2 * max_lines], at: Size = 0
  while at + chunk_size <= records.size {
    for k in 0..chunk_size / 32 { records.prefetch(at + prefetch_distance + 32 * k) }
    chunk = records[at..at + chunk_size]
    for cut in 0..2 * ladder.size { past[cut] += count_past(chunk, ladder.cuts[cut]) }
    at += chunk_size
  }

  for cut in 0..2 * ladder.size { past[cut] += count_past(records[at..], ladder.cuts[cut]) }
  past
}

inline fn count_past(chunk: [Ratio], cut: i16) -> i16 {
  require chunk.size <= chunk_size

  // A vector's comparison gives -1 for true.
  var negated: i16 = 0
  for record in chunk {
    negated += if is_past(record, cut) { -1 } else { 0 }
  }

  -negated
}
