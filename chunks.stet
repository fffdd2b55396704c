// Does the bulk of a long scan, 1,024 records at a time. Which users match can't be predicted, so a
// branch for each of them costs several times as much as reading the records does. This has none.

must not panic

import half { F16Pair }
import hint
import masks

import ./ratio { Ratio, Threshold }
import ./scans { Batch }

// A group is as many records as a mask has bits.
const group_size = 32
const chunk_groups = 32
const chunk_size = chunk_groups * group_size

// How many of a group's matches are found without a branch.
const quick_matches = 8

// Matches are staged as u16 offsets from the start of a span, and are then copied to the caller.
// Staging writes junk past the last match, which mustn't get into the caller's buffer.
const span_size = 32_768
const stage_size = 1024
type Stage = [u16; stage_size + group_size]

// With less room than this, most of a chunk's work could be thrown away.
const least_room = 64

const prefetch_distance = 2 * chunk_size

// How records are tested: each by a comparison, or two by one addition.
pub type Reading = singly | in_pairs

// Whether it's worth calling `start_batch`.
pub inline fn is_worthwhile(records_left: Int, room: Int) -> Bool {
  records_left >= chunk_size and room >= least_room
}

// Lists the first users of a batch. It stops before the buffer is full, or when there's less than a
// chunk left, so another scan has to finish the batch.
pub simd fn start_batch(
  records: [Ratio],
  threshold: Threshold,
  from: Size,
  edit found: [Size],
  reading: Reading,
) -> Batch {
  require from <= records.size, found.size > 0

  var count: Size = 0, at = from, stage: Stage = [0; stage_size + group_size]
  var group_masks = [u32(0); chunk_groups], places = [u64(0); chunk_groups]
  while at + chunk_size <= records.size {
    span = at
    end = min(records.size, span + span_size)
    room = min(found.size - 1 - count, stage_size)

    var staged: Size = 0
    while at + chunk_size <= end and staged <= room {
      chunk = records[at..at + chunk_size]
      match reading {
        :singly => {
          for group in 0..chunk_groups { group_masks[group] = mask_singly(chunk, group, threshold) }
        }

        :in_pairs => {
          for group in 0..chunk_groups {
            group_masks[group] = mask_in_pairs(chunk, group, threshold)
          }
        }
      }

      for group in 0..chunk_groups { places[group] = first_places(group_masks[group]) }

      var offset = [u16(at - span); quick_matches]
      for group in 0..chunk_groups {
        records.prefetch(at + prefetch_distance + group * group_size)
        matches = group_masks[group].count_ones()
        if matches <= quick_matches {
          bytes = places[group].le_bytes()
          var row = [u16(0); quick_matches]
          for k in 0..quick_matches { row[k] = offset[k] + u16(bytes[k]) }
          for k in 0..quick_matches { stage[staged + k] = row[k] }
        } else {
          stage_crowd(group_masks[group], offset[0], edit stage[staged..staged + group_size])
        }

        for k in 0..quick_matches { offset[k] += group_size }
        staged += matches
        if staged > room { break }
      }

      at += chunk_size
    }

    kept = min(staged, room)
    edit listed = found[count..count + kept]
    for k in 0..kept { listed[k] = span + stage[k] }
    count += kept
    if staged > room {
      at = span + stage[room]
      if count == found.size - 1 { break }
    }
  }

  Batch { count, next: at }
}

// Returns a mask whose bit k is set if the group's record k matches.
inline fn mask_singly(chunk: [Ratio], group: Int, threshold: Threshold) -> u32 {
  require chunk.size == chunk_size, 0 <= group < chunk_groups

  masks.bitmask_x32(k => threshold.matches(chunk[group * group_size + k]))
}

// Returns the same mask, from the flags of 16 pairs.
inline fn mask_in_pairs(chunk: [Ratio], group: Int, threshold: Threshold) -> u32 {
  require chunk.size == chunk_size, 0 <= group < chunk_groups

  records = chunk[group * group_size..(group + 1) * group_size]
  var flags = [u32(0); group_size / 2], halves = [u16(0); group_size]
  for k in 0..group_size / 2 {
    pair = F16Pair.of(records[2 * k].to_f16(), records[2 * k + 1].to_f16())
    flags[k] = scans.pair_flags(pair, threshold)
  }

  // In a vector, this moves nothing.
  for k in 0..group_size / 2 {
    halves[2 * k] = u16.wrap(flags[k])
    halves[2 * k + 1] = u16(flags[k] >> 16)
  }

  masks.bitmask_x32(k => halves[k] >= 0x8000)
}

// Returns the places of a mask's first eight bits that are set, a byte each, lowest first.
inline fn first_places(mask: u32) -> u64 {
  var rest = mask, low: u32 = 0, high: u32 = 0
  for k in 0..4 {
    low |= u32(rest.trailing_zeros()) << (8 * k)
    rest &= rest -% 1
  }

  for k in 0..4 {
    high |= u32(rest.trailing_zeros()) << (8 * k)
    rest &= rest -% 1
  }

  u64(low) | (u64(high) << 32)
}

// Stages a group that has any number of matches. Each place is written, but only a match is kept.
fn stage_crowd(mask: u32, offset: u16, edit stage: [u16]) {
  require stage.size == group_size, offset < span_size

  hint.no_inline()
  var staged = 0
  for k in 0..group_size {
    stage[staged] = offset + u16(k)
    staged += Int((mask >> k) & 1)
  }
}
