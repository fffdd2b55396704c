// Lemmas that get from the bits of a group's mask to `matching_users`. A match's place on the stage
// is worked out by counting bits, so on the way they count matches, by `rank`, and don't list them.

part of chunks

// How many users before this one match.
spec fn rank(records: [Ratio], threshold: Threshold, user: Int) -> Int {
  decreases user

  if user <= 0 { return 0 }
  rank(records, threshold, user - 1) + Int(is_match(records, threshold, user - 1))
}

// Whether `user` is match number n of those in from..to, counting from zero.
spec fn is_nth(
  records: [Ratio],
  threshold: Threshold,
  from: Int,
  to: Int,
  n: Int,
  user: Int,
) -> Bool {
  from <= user < to
    and is_match(records, threshold, user)
    and rank(records, threshold, user) == rank(records, threshold, from) + n
}

// Whether the stage starts with all the matches in from..to, as offsets from `from`.
spec fn is_staged(
  records: [Ratio],
  threshold: Threshold,
  from: Int,
  to: Int,
  stage: Stage,
  count: Int,
) -> Bool {
  0 <= count <= stage.size
    and count == rank(records, threshold, to) - rank(records, threshold, from)
    and every k in 0..count { is_nth(records, threshold, from, to, k, from + stage[k]) }
}

// This is the last step, from counting the matches to listing them.
proof fn stage_has_matching_users(
  records: [Ratio],
  threshold: Threshold,
  from: Int,
  to: Int,
  stage: Stage,
  count: Int,
) {
  require 0 <= from <= to, is_staged(records, threshold, from, to, stage, count)

  spec users = matching_users(records, threshold, from, to)
  claim users.size == count and every k in 0..count { users[k] == from + stage[k] }

  rank_is_place(records, threshold, from, to)
}

proof fn rank_is_place(records: [Ratio], threshold: Threshold, from: Int, to: Int) {
  require 0 <= from <= to
  decreases to - from

  spec users = matching_users(records, threshold, from, to)
  spec first = rank(records, threshold, from)
  claim users.size == rank(records, threshold, to) - first
  claim every user in from..to {
    if is_match(records, threshold, user) {
      users.get(rank(records, threshold, user) - first) == user
    }
  }

  if from < to { rank_is_place(records, threshold, from, to - 1) }
}

proof fn one_more_bit(mask: u32, bit: Int) {
  require 0 <= bit < 32

  claim ones_below(mask, bit + 1) == ones_below(mask, bit) + Int(has_bit(mask, bit)) by bits
}

// Counting a mask's bits counts its group's matches.
proof fn mask_ranks(records: [Ratio], threshold: Threshold, at: Int, mask: u32, end: Int) {
  require at >= 0, is_mask(records, threshold, at, mask), 0 <= end <= 32
  decreases end

  claim rank(records, threshold, at + end) == rank(records, threshold, at) + ones_below(mask, end)

  if end > 0 {
    mask_ranks(records, threshold, at, mask, end - 1)
    one_more_bit(mask, end - 1)
  }
}

// A byte's bits follow those of the bytes below it.
proof fn byte_of_mask(mask: u32, part: Int, byte: u8, places: u64) {
  require 0 <= part < 4, byte == u8.wrap(mask >> (8 * part)), are_first_places(byte, places)

  claim ones_below(mask, 8 * part + 8) == ones_below(mask, 8 * part) + byte.count_ones() by bits
  claim every n in 0..byte.count_ones() {
    is_nth_bit(mask, ones_below(mask, 8 * part) + n, 8 * part + place(places, n))
  } by {
    bit_of_byte(mask, part, byte, place(places, n))
  }
}

proof fn bit_of_byte(mask: u32, part: Int, byte: u8, bit: Int) {
  require 0 <= part < 4, byte == u8.wrap(mask >> (8 * part)), 0 <= bit < 32, has_bit(byte, bit)

  claim bit < 8 and has_bit(mask, 8 * part + bit) by bits
  claim ones_below(mask, 8 * part + bit)
    == ones_below(mask, 8 * part) + ones_below(byte, bit) by bits
}

// The mask without the lowest n bits that are set.
spec fn cleared(mask: u32, n: Int) -> u32 {
  decreases n

  if n <= 0 { return mask }
  rest = cleared(mask, n - 1)
  rest & (rest -% 1)
}

// Whether `rest` has the mask's bits from some place upward, and no others.
spec fn is_top_of(mask: u32, rest: u32) -> Bool { rest == (mask & (rest | (0 -% rest))) }

proof fn lowest_bit_is_cleared(mask: u32, rest: u32) {
  require is_top_of(mask, rest)

  claim is_top_of(mask, rest & (rest -% 1)) by bits
  claim (rest & (rest -% 1)).count_ones() == max(rest.count_ones() - 1, 0) by bits
}

proof fn lowest_bit_is_nth(mask: u32, rest: u32) {
  require is_top_of(mask, rest), rest.count_ones() > 0

  claim is_nth_bit(mask, mask.count_ones() - rest.count_ones(), rest.trailing_zeros()) by bits
}

// Clearing n bits leaves bit number n as the lowest.
proof fn nth_bit_is_found(mask: u32, n: Int) {
  require n >= 0
  decreases n

  claim is_top_of(mask, cleared(mask, n))
  claim cleared(mask, n).count_ones() == max(mask.count_ones() - n, 0)
  claim n >= mask.count_ones() or is_nth_bit(mask, n, cleared(mask, n).trailing_zeros())

  if n > 0 {
    nth_bit_is_found(mask, n - 1)
    lowest_bit_is_cleared(mask, cleared(mask, n - 1))
  }

  if n < mask.count_ones() { lowest_bit_is_nth(mask, cleared(mask, n)) }
}

// Putting a place in the next free byte doesn't disturb the others.
proof fn place_is_added(places: u32, count: Int, bit: u32) {
  require 0 <= count < 4, bit <= 32, (u64(places) >> (8 * count)) == 0

  spec after = places | (bit <<% (8 * count))
  claim (u64(after) >> (8 * count + 8)) == 0 and place(after, count) == bit by bits
  claim every n in 0..4 { n >= count or place(after, n) == place(places, n) } by bits
}

// Staging the bits of a group's mask stages that group's matches.
proof fn group_is_staged(
  records: [Ratio],
  threshold: Threshold,
  from: Int,
  at: Int,
  mask: u32,
  before: Stage,
  staged: Int,
  stage: Stage,
  count: Int,
) {
  require 0 <= from <= at, is_mask(records, threshold, at, mask)
  require staged <= stage_size, is_staged(records, threshold, from, at, before, staged)
  require count == staged + mask.count_ones()
  require every k in 0..staged { stage[k] == before[k] }
  require every k in staged..count { is_nth_bit(mask, k - staged, stage[k] - (at - from)) }

  claim is_staged(records, threshold, from, at + group_size, stage, count)

  mask_ranks(records, threshold, at, mask, group_size)
  prove ones_below(mask, 32) == mask.count_ones() by bits
}

// The first match that doesn't fit is where the ones that do fit end.
proof fn stage_is_cut(
  records: [Ratio],
  threshold: Threshold,
  from: Int,
  to: Int,
  stage: Stage,
  count: Int,
  room: Int,
) {
  require is_staged(records, threshold, from, to, stage, count), 0 < room < count

  claim is_staged(records, threshold, from, from + stage[room], stage, room)
  claim from < from + stage[room] < records.size
}

proof fn chunk_is_empty(
  records: [Ratio],
  threshold: Threshold,
  at: Int,
  group_masks: [u32; chunk_groups],
) {
  require at >= 0
  require every group in 0..chunk_groups {
    group_masks[group] == 0
      and is_mask(records, threshold, at + group * group_size, group_masks[group])
  }

  claim rank(records, threshold, at + chunk_size) == rank(records, threshold, at)

  prove every group in 0..chunk_groups + 1 {
    rank(records, threshold, at + group * group_size) == rank(records, threshold, at)
  } by {
    if group > 0 {
      mask_ranks(records, threshold, at + (group - 1) * group_size, 0, group_size)
    }
  }
}
