// Does the bulk of a long scan, 1,024 records at a time. Which users match can't be predicted, so a
// branch for each of them costs several times as much as reading the records does. This has none.

must not panic

import half { F16Pair }
import masks

import ./ratio { Ratio, Threshold }
import ./scans { Batch }

// A group is as many records as a mask has bits.
const group_size = 32
const chunk_groups = 32
const chunk_size = chunk_groups * group_size

// How many of a group's matches are found without a branch.
const quick_matches = 8
type Row = [u16; quick_matches]

// Matches are staged as u16 offsets from the start of a span, and are then copied to the caller.
// Staging writes junk past the last match, which mustn't get into the caller's buffer.
const span_size = 32_768
const stage_size = 1024
type Stage = [u16; stage_size + group_size]

// With less room than this, most of a chunk's work could be thrown away.
const least_room = 64

const prefetch_distance = 4 * chunk_size

// How records are tested: each by a comparison, or two by one addition.
pub type Reading = singly | in_pairs

// Lists the first users of a batch, or none if the scan is too short to gain by it. It stops before
// the buffer is full, or when there's less than a chunk left, so another scan finishes the batch.
pub inline fn start_batch(
  records: [Ratio],
  threshold: Threshold,
  from: Size,
  edit found: [Size],
  reading: Reading,
) -> Batch {
  require from <= records.size, found.size > 0

  if from + chunk_size > records.size or found.size < least_room {
    return Batch { count: 0, next: from }
  }

  list_spans(records, threshold, from, edit found, reading)
}

simd fn list_spans(
  records: [Ratio],
  threshold: Threshold,
  from: Size,
  edit found: [Size],
  reading: Reading,
) -> Batch {
  require from <= records.size, found.size > 0

  var count: Size = 0, at = from, stage: Stage = [0; stage_size + group_size]
  while count < found.size - 1 and at + chunk_size <= records.size {
    room = min(found.size - 1 - count, stage_size)
    span = stage_span(records, threshold, at, room, reading, edit stage)
    edit listed = found[count..count + span.count]
    for k in 0..span.count { listed[k] = at + stage[k] }
    count += span.count
    at = span.next
  }

  Batch { count, next: at }
}

// Stages the matches of a span's whole chunks, as offsets from `from`, until `room` are staged.
inline fn stage_span(
  records: [Ratio],
  threshold: Threshold,
  from: Size,
  room: Size,
  reading: Reading,
  edit stage: Stage,
) -> Batch {
  require from + chunk_size <= records.size, 0 < room <= stage_size

  var staged: Size = 0, at = from
  while at + chunk_size <= min(records.size, from + span_size) {
    group_masks = chunk_masks(records[at..at + chunk_size], threshold, reading)
    var any_match: u32 = 0
    for group in 0..chunk_groups { any_match |= group_masks[group] }
    if any_match != 0 {
      // Each lane of a vector works on a group of its own.
      var places = [u64(0); chunk_groups]
      for group in 0..chunk_groups { places[group] = first_places(group_masks[group]) }

      var offset = [u16(at - from); quick_matches]
      for group in 0..chunk_groups {
        records.prefetch(at + prefetch_distance + group * group_size)
        staged = stage_group(group_masks[group], places[group], offset, staged, edit stage)
        if staged > room { return Batch { count: room, next: from + stage[room] } }
        for k in 0..quick_matches { offset[k] += group_size }
      }
    }

    at += chunk_size
  }

  Batch { count: staged, next: at }
}

// Adds a group's matches to those that are staged, and returns how many there are then.
inline fn stage_group(
  mask: u32,
  places: u64,
  offset: Row,
  staged: Size,
  edit stage: Stage,
) -> Size {
  require staged <= stage_size

  if mask.count_ones() <= quick_matches {
    stage_places(places, offset, 0, staged, edit stage)
    return staged + mask.count_ones()
  }

  // A crowded group goes by the bytes of its mask, since none of those can have too many.
  var count = staged
  for part in 0..4 {
    byte = u8.wrap(mask >> (8 * part))
    stage_places(byte_places[byte], offset, u16(8 * part), count, edit stage)
    count += byte.count_ones()
  }

  count
}

// Writes eight places with one store, however many of them are real.
inline fn stage_places(places: u64, offset: Row, skipped: u16, at: Size, edit stage: Stage) {
  bytes = places.le_bytes()
  var row = [u16(0); quick_matches]
  for k in 0..quick_matches { row[k] = offset[k] + skipped + u16(bytes[k]) }
  for k in 0..quick_matches { stage[at + k] = row[k] }
}

inline fn chunk_masks(
  chunk: [Ratio],
  threshold: Threshold,
  reading: Reading,
) -> [u32; chunk_groups] {
  require chunk.size == chunk_size

  var group_masks = [u32(0); chunk_groups]
  if reading is :in_pairs {
    for group in 0..chunk_groups { group_masks[group] = mask_in_pairs(chunk, group, threshold) }
  } else {
    for group in 0..chunk_groups { group_masks[group] = mask_singly(chunk, group, threshold) }
  }

  group_masks
}

// Returns a mask whose bit k is set if the group's record k matches.
inline fn mask_singly(chunk: [Ratio], group: Int, threshold: Threshold) -> u32 {
  require chunk.size == chunk_size, 0 <= group < chunk_groups

  masks.bitmask_x32(k => threshold.matches(chunk[group * group_size + k]))
}

// Returns the same mask, from the flags of 16 pairs.
inline fn mask_in_pairs(chunk: [Ratio], group: Int, threshold: Threshold) -> u32 {
  require chunk.size == chunk_size, 0 <= group < chunk_groups

  records = chunk[group * group_size..(group + 1) * group_size]
  var flags = [u32(0); group_size / 2], halves = [u16(0); group_size]
  for k in 0..group_size / 2 {
    pair = F16Pair.of(records[2 * k].to_f16(), records[2 * k + 1].to_f16())
    flags[k] = scans.pair_flags(pair, threshold)
  }

  // In a vector, this moves nothing.
  for k in 0..group_size / 2 {
    halves[2 * k] = u16.wrap(flags[k])
    halves[2 * k + 1] = u16(flags[k] >> 16)
  }

  masks.bitmask_x32(k => halves[k] >= 0x8000)
}

// Returns the places of a mask's first eight bits that are set, a byte each, lowest first.
inline fn first_places(mask: u32) -> u64 {
  var rest = mask, low: u32 = 0, high: u32 = 0
  for k in 0..4 {
    low |= u32(rest.trailing_zeros()) << (8 * k)
    rest &= rest -% 1
  }

  for k in 0..4 {
    high |= u32(rest.trailing_zeros()) << (8 * k)
    rest &= rest -% 1
  }

  u64(low) | (u64(high) << 32)
}

const byte_places: List<u64> = List.filled_by(256, byte => first_places(u32(byte)))
