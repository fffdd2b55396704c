// Counts the users at each level of a ladder.

must not panic

part proofs/counts

import ./ladders { Ladder, is_past, max_lines, rung_of }
import ./ratio { Ratio }

// How many users are at one level, and how many of those are borderline.
pub data LevelCount { users: Size, borderline: Size }

// There's a count for each level that any ladder can have.
pub type Counts = [LevelCount; max_lines + 1]

// With vectors, it's much quicker to count the records past each cut than to sort them into levels.
// A level's users are then the difference between two of those counts.
pub fn count(records: [Ratio], ladder: Ladder) -> Counts {
  claim every level, counted in result { is_count(records, ladder, level, counted) }
  claim never allocates
  claim never frees

  past = count_past_cuts(records, ladder)
  prove every cut in 0..2 * ladder.size { past[cut] == users_above(records, ladder, cut) } by {
    past_is_above(records, ladder, cut)
  }

  prove every level in 0..max_lines + 1 {
    users_at_level(records, ladder, level)
        == users_above(records, ladder, 2 * level - 2) - users_above(records, ladder, 2 * level)
      and borderline_at_level(records, ladder, level)
        == users_above(records, ladder, 2 * level - 2) - users_above(records, ladder, 2 * level - 1)
  }

  var counts = [LevelCount { users: 0, borderline: 0 }; max_lines + 1]
  counts[0].users = records.size - past[0]
  for line in 0..ladder.size {
    above = if line + 1 < ladder.size { past[2 * line + 2] } else { 0 }
    counts[line + 1] = LevelCount {
      users: past[2 * line] - above,
      borderline: past[2 * line] - past[2 * line + 1],
    }
  }

  counts
}

// A tile is read once for each cut. It's small, so that the next ones load in the meantime.
const tile_size = 512
const prefetch_distance = 4096

simd fn count_past_cuts(records: [Ratio], ladder: Ladder) -> [Size; 2 * max_lines] {
  claim every cut in 0..2 * ladder.size { result[cut] == users_past(records, ladder.cuts[cut]) }

  var past: [Size; 2 * max_lines] = [0; 2 * max_lines], at: Size = 0
  while at + tile_size <= records.size {
    invariant every cut in 0..2 * ladder.size {
      past[cut] == users_past(records[..at], ladder.cuts[cut])
    }

    for k in 0..tile_size / 32 { records.prefetch(at + prefetch_distance + 32 * k) }
    tile = records[at..at + tile_size]
    for cut in 0..2 * ladder.size { past[cut] += count_past(tile, ladder.cuts[cut]) }
    at += tile_size
  }

  for cut in 0..2 * ladder.size { past[cut] += count_past(records[at..], ladder.cuts[cut]) }
  past
}

inline fn count_past(tile: [Ratio], cut: i16) -> i16 {
  require tile.size <= tile_size

  claim result == users_past(tile, cut)

  // A vector's comparison gives -1 for true.
  var negated: i16 = 0
  for record in tile {
    negated += if is_past(record, cut) { -1 } else { 0 }
  }

  -negated
}

spec fn users_past(records: [Ratio], cut: i16) -> Int {
  records.count(record => is_past(record, cut))
}

// How many users stand above this rung.
spec fn users_above(records: [Ratio], ladder: Ladder, rung: Int) -> Int {
  claim if rung < 0 { result == records.size }
  claim if rung >= 2 * ladder.size { result == 0 }

  records.count(record => rung_of(ladder, record) > rung)
}

pub spec fn users_at_level(records: [Ratio], ladder: Ladder, level: Int) -> Int {
  records.count(record => ladder.standing(record).level() == level)
}

pub spec fn borderline_at_level(records: [Ratio], ladder: Ladder, level: Int) -> Int {
  records.count(
    record => ladder.standing(record).level() == level and ladder.standing(record).is_borderline()
  )
}

pub spec fn is_count(records: [Ratio], ladder: Ladder, level: Int, counted: LevelCount) -> Bool {
  counted.users == users_at_level(records, ladder, level)
    and counted.borderline == borderline_at_level(records, ladder, level)
}
