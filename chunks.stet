// Does the bulk of a long scan, 1,024 records at a time. Which users match can't be predicted, so a
// branch for each of them costs several times as much as reading the records does. This has none.

must not panic

part proofs/chunks

import half { F16Pair }
import masks

import ./ratio { Ratio, Threshold }
import ./scans { Batch, is_match, matching_users }

// A group is as many records as a mask has bits.
const group_size = 32
const chunk_groups = 32
const chunk_size = chunk_groups * group_size

// How many of a group's matches are found without a branch.
const quick_matches = 8
type Row = [u16; quick_matches]

// Matches are staged as u16 offsets from the start of a span, and are then copied to the caller.
// Staging writes junk past the last match, which mustn't get into the caller's buffer.
const span_size = 32_768
const stage_size = 1024
type Stage = [u16; stage_size + group_size]

// With less room than this, most of a chunk's work could be thrown away.
const least_room = 64

// The scan waits for memory more than for anything else.
const prefetch_distance = 4 * chunk_size

// How records are tested: each by a comparison, or two by one addition.
pub type Reading = singly | in_pairs

// Goes by chunks as far as that pays, and leaves the rest of the batch to a simpler scan.
pub inline fn scan_chunks(
  records: [Ratio],
  threshold: Threshold,
  from: Size,
  edit found: [Size],
  reading: Reading,
) -> Batch {
  require from <= records.size, found.size > 0

  claim same as scans.scan_singly
  claim if reading is :in_pairs { Threshold.matches.calls.size <= 1 }

  spec before = copy found
  var start = Batch { count: 0, next: from }
  if from + chunk_size <= records.size and found.size >= least_room {
    start = start_batch(records, threshold, from, edit found, reading)
  }

  spec started = copy found
  rest = match reading {
    :singly => scans.finish_in_blocks(records, threshold, start.next, edit found[start.count..])
    :in_pairs => scans.finish_in_pairs(records, threshold, start.next, edit found[start.count..])
  }

  batch = Batch { count: start.count + rest.count, next: rest.next }
  proof scans.parts_make_a_batch(
    records, threshold, from, before, started, start, found, rest, batch,
  )
  batch
}

// Lists a batch's first users. It stops before the buffer is full, or with less than a chunk left.
simd fn start_batch(
  records: [Ratio],
  threshold: Threshold,
  from: Size,
  edit found: [Size],
  reading: Reading,
) -> Batch {
  require from <= records.size, found.size > 0

  claim result.count < found.size and from <= result.next <= records.size
  claim found[..result.count] == matching_users(records, threshold, from, result.next)
  claim every k in result.count..found.size { found[k] == (old found)[k] }
  claim if reading is :in_pairs { Threshold.matches never called }
  claim terminates

  var count: Size = 0, at = from, stage: Stage = [0; stage_size + group_size]
  while count < found.size - 1 and at + chunk_size <= records.size {
    invariant count < found.size and from <= at <= records.size

    // The buffer has every match before `at`.
    invariant found[..count] == matching_users(records, threshold, from, at)
    decreases (records.size - at) + (found.size - count)

    room = min(found.size - 1 - count, stage_size)
    span = stage_span(records, threshold, at, room, reading, edit stage)
    edit listed = found[count..count + span.count]
    for k in 0..span.count { listed[k] = at + stage[k] }
    proof stage_has_matching_users(records, threshold, at, span.next, stage, span.count)
    proof scans.matching_users_join(records, threshold, from, at, span.next)
    count += span.count
    at = span.next
  }

  Batch { count, next: at }
}

// Stages the matches of a span's whole chunks, as offsets from `from`, until `room` are staged.
inline fn stage_span(
  records: [Ratio],
  threshold: Threshold,
  from: Size,
  room: Size,
  reading: Reading,
  edit stage: Stage,
) -> Batch {
  require from + chunk_size <= records.size, 0 < room <= stage_size

  claim result.count <= room and from < result.next <= records.size
  claim is_staged(records, threshold, from, result.next, stage, result.count)
  claim if reading is :in_pairs { Threshold.matches never called }

  var staged: Size = 0, at = from
  while at + chunk_size <= min(records.size, from + span_size) {
    // The stage has every match of the span's earlier chunks.
    invariant from <= at and is_staged(records, threshold, from, at, stage, staged)

    group_masks = chunk_masks(records[at..at + chunk_size], threshold, reading)

    var any_match: u32 = 0
    for group in 0..chunk_groups { any_match |= group_masks[group] }
    if any_match != 0 {
      // Each lane of a vector works on a group of its own.
      var places = [u64(0); chunk_groups]
      for group in 0..chunk_groups { places[group] = first_places(group_masks[group]) }

      var offset = [u16(at - from); quick_matches]
      for group in 0..chunk_groups {
        invariant every k in 0..quick_matches { offset[k] == at - from + group * group_size }
        invariant staged <= room

        // It has those of this chunk's earlier groups too.
        invariant is_staged(records, threshold, from, at + group * group_size, stage, staged)

        first = at + group * group_size
        mask = group_masks[group]
        records.prefetch(first + prefetch_distance)

        spec before = stage
        count = stage_group(mask, places[group], offset, staged, edit stage)
        proof group_is_staged(records, threshold, from, first, mask, before, staged, stage, count)
        if count > room {
          proof stage_is_cut(records, threshold, from, first + group_size, stage, count, room)
          return Batch { count: room, next: from + stage[room] }
        }

        staged = count
        for k in 0..quick_matches { offset[k] += group_size }
      }
    } else {
      proof chunk_is_empty(records, threshold, at, group_masks)
    }

    at += chunk_size
  }

  Batch { count: staged, next: at }
}

// Adds a group's matches to those that are staged, and returns how many there are then.
inline fn stage_group(
  mask: u32,
  places: u64,
  offset: Row,
  staged: Size,
  edit stage: Stage,
) -> Size {
  proved require staged <= stage_size and are_first_places(mask, places)
  proved require offset[0] < span_size and every k in 0..quick_matches { offset[k] == offset[0] }

  claim result == staged + mask.count_ones()
  claim every k in 0..staged { stage[k] == (old stage)[k] }
  claim every k in staged..result { is_nth_bit(mask, k - staged, stage[k] - offset[0]) }

  if mask.count_ones() <= quick_matches {
    stage_places(places, offset, 0, staged, edit stage)
    return staged + mask.count_ones()
  }

  // A crowded group goes by the bytes of its mask, since none of those can have too many.
  var count = staged
  for part in 0..4 {
    invariant count == staged + ones_below(mask, 8 * part)

    byte = u8.wrap(mask >> (8 * part))
    proof byte_of_mask(mask, part, byte, byte_places[byte])
    stage_places(byte_places[byte], offset, u16(8 * part), count, edit stage)
    count += byte.count_ones()
  }

  count
}

// Writes eight places with one store, however many of them are real.
inline fn stage_places(places: u64, offset: Row, skipped: u16, at: Size, edit stage: Stage) {
  proved require at <= stage_size + 24 and skipped <= 24
  proved require every k in 0..quick_matches { offset[k] < span_size }

  claim every k in 0..at { stage[k] == (old stage)[k] }
  claim every k in at..at + quick_matches {
    stage[k] == offset[k - at] + skipped + place(places, k - at)
  }

  bytes = places.le_bytes()
  var row = [u16(0); quick_matches]
  for k in 0..quick_matches { row[k] = offset[k] + skipped + u16(bytes[k]) }
  for k in 0..quick_matches { stage[at + k] = row[k] }
}

inline fn chunk_masks(
  chunk: [Ratio],
  threshold: Threshold,
  reading: Reading,
) -> [u32; chunk_groups] {
  require chunk.size == chunk_size

  claim every group in 0..chunk_groups {
    is_mask(chunk, threshold, group * group_size, result[group])
  }

  claim if reading is :in_pairs { Threshold.matches never called }

  var group_masks = [u32(0); chunk_groups]
  if reading is :in_pairs {
    for group in 0..chunk_groups { group_masks[group] = mask_in_pairs(chunk, group, threshold) }
  } else {
    for group in 0..chunk_groups { group_masks[group] = mask_singly(chunk, group, threshold) }
  }

  group_masks
}

// Returns a mask whose bit k is set if the group's record k matches.
inline fn mask_singly(chunk: [Ratio], group: Int, threshold: Threshold) -> u32 {
  require chunk.size == chunk_size, 0 <= group < chunk_groups

  claim is_mask(chunk, threshold, group * group_size, result)

  masks.bitmask_x32(k => threshold.matches(chunk[group * group_size + k]))
}

// Returns the same mask, from the flags of 16 pairs.
inline fn mask_in_pairs(chunk: [Ratio], group: Int, threshold: Threshold) -> u32 {
  require chunk.size == chunk_size, 0 <= group < chunk_groups

  claim is_mask(chunk, threshold, group * group_size, result)

  records = chunk[group * group_size..(group + 1) * group_size]
  var flags = [u32(0); group_size / 2], halves = [u16(0); group_size]
  for k in 0..group_size / 2 {
    pair = F16Pair.of(records[2 * k].to_f16(), records[2 * k + 1].to_f16())
    flags[k] = scans.pair_flags(pair, threshold)
  }

  // In a vector, this moves nothing.
  for k in 0..group_size / 2 {
    halves[2 * k] = u16.wrap(flags[k])
    halves[2 * k + 1] = u16(flags[k] >> 16)
  }

  masks.bitmask_x32(k => halves[k] >= 0x8000)
}

// Returns the places of a mask's first eight bits that are set, a byte each, lowest first.
inline fn first_places(mask: u32) -> u64 {
  claim are_first_places(mask, result)

  var rest = mask, low: u32 = 0, high: u32 = 0
  for k in 0..4 {
    invariant rest == cleared(mask, k) and (u64(low) >> (8 * k)) == 0
    invariant every n in 0..k { place(low, n) == cleared(mask, n).trailing_zeros() }

    proof place_is_added(low, k, u32(rest.trailing_zeros()))
    low |= u32(rest.trailing_zeros()) << (8 * k)
    rest &= rest -% 1
  }

  for k in 0..4 {
    invariant rest == cleared(mask, 4 + k) and (u64(high) >> (8 * k)) == 0
    invariant every n in 0..k { place(high, n) == cleared(mask, 4 + n).trailing_zeros() }

    proof place_is_added(high, k, u32(rest.trailing_zeros()))
    high |= u32(rest.trailing_zeros()) << (8 * k)
    rest &= rest -% 1
  }

  places = u64(low) | (u64(high) << 32)
  prove every n in 0..4 {
    place(places, n) == place(low, n) and place(places, 4 + n) == place(high, n)
  } by bits

  prove every n in 0..8 { place(places, n) == cleared(mask, n).trailing_zeros() }
  prove every n in 0..8 {
    n >= mask.count_ones() or is_nth_bit(mask, n, place(places, n))
  } by {
    nth_bit_is_found(mask, n)
  }

  places
}

// The places of every mask of eight bits.
const byte_places: List<u64> = List.filled_by(256, byte => first_places(u32(byte)))

// Whether the mask has a bit for each match in the group that starts at `at`.
spec fn is_mask(records: [Ratio], threshold: Threshold, at: Int, mask: u32) -> Bool {
  every k in 0..group_size { has_bit(mask, k) == is_match(records, threshold, at + k) }
}

// How many of the bits below `end` are set.
spec fn ones_below(mask: u32, end: Int) -> Int {
  require 0 <= end <= 32

  (u64(mask) & ((u64(1) << end) - 1)).count_ones()
}

// Whether `bit` is number n of those that are set, counting from zero.
spec fn is_nth_bit(mask: u32, n: Int, bit: Int) -> Bool {
  0 <= bit < 32 and has_bit(mask, bit) and ones_below(mask, bit) == n
}

spec fn place(places: u64, n: Int) -> Int {
  require 0 <= n < 8

  Int((places >> (8 * n)) & 255)
}

spec fn are_first_places(mask: u32, places: u64) -> Bool {
  every n in 0..8 {
    n >= mask.count_ones() or is_nth_bit(mask, n, place(places, n))
  }
}
