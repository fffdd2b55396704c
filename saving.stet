// Saves a memory of standings as bytes, and loads it again. The bytes are a header, the standings
// with two users in each byte, and a checksum of both.

must not panic

import crc

import ./ladders { Ladder, Standing, max_lines, with_rung }

// The header starts with the bytes of "URM1", so that no blank file can pass for a memory.
const mark: u32 = 0x314d_5255
const user_count_offset = 4
const ladder_offset = 12
const header_size = ladder_offset + 2 * max_lines
const checksum_size = 4

// Why saved bytes were refused. A Size is how many bytes the memory takes, and a u64 is how many
// users were saved.
pub type LoadError =
  | too_few_bytes(Size)
  | too_many_bytes(Size)
  | damaged
  | wrong_user_count(u64)
  | bad_last_byte

pub LoadError is Shown {
  fn text(self) -> LogLine {
    match self {
      :too_few_bytes(size) => "there are too few bytes for this memory, which takes {size}"
      :too_many_bytes(size) => "there are too many bytes for this memory, which takes {size}"
      :damaged => "the bytes are damaged, or aren't a saved memory"
      :wrong_user_count(saved) =>
        "this memory has a different number of users from the {saved} saved"
      :bad_last_byte => "the last byte should hold one user, but its high four bits aren't zero"
    }
  }
}

pub fn saved_size(users: Size) -> Size { header_size + standings_size(users) + checksum_size }

fn standings_size(users: Size) -> Size { (users + 1) / 2 }

pub fn save(memory: [Standing], ladder: Ladder, edit bytes: [u8]) {
  require bytes.size == saved_size(memory.size)

  claim is_saved(memory, ladder, bytes)

  end = bytes.size - checksum_size
  bytes.store_le32(0, mark)
  bytes.store_le64(user_count_offset, u64(memory.size))
  for at in 0..max_lines {
    bytes.store_le16(ladder_offset + 2 * at, line_code(ladder, at))
  }

  save_standings(memory, edit bytes[header_size..end])
  bytes.store_le32(end, crc.crc32(0, bytes[..end]))
}

pub fn load(bytes: [u8], ladder: Ladder, edit memory: [Standing]) fails LoadError {
  claim succeeds == is_loadable(bytes, memory.size)
  claim if succeeds { is_loaded(bytes, ladder, memory) } else { memory == old memory }

  // The header's number of users is only worth reporting if it's undamaged.
  if not is_intact(bytes) {
    check_size(bytes, saved_size(memory.size))
    fail :damaged
  }

  users = bytes.load_le64(user_count_offset)
  if users != memory.size { fail :wrong_user_count(users) }
  check_size(bytes, saved_size(memory.size))
  load_standings(bytes[header_size..bytes.size - checksum_size], edit memory)

  // The same level can mean something else on another ladder. A look always lists a user whom it
  // remembers as borderline, since they either still are or have a new standing.
  if not is_for_ladder(bytes, ladder) {
    for edit standing in memory { standing = made_borderline(standing) }
  }
}

// A line's number in the header, which for a share is the bits of its record. The header has these
// and not a hash of them, so that no two ladders can be taken for each other.
pub fn line_code(ladder: Ladder, at: Size) -> u16 {
  if at >= ladder.size { return 0 }

  (first, second) = (ladder.cuts[2 * at], ladder.cuts[2 * at + 1])
  if first == second { 0xffff } else { u16(second) }
}

fn is_for_ladder(bytes: [u8], ladder: Ladder) -> Bool {
  require bytes.size >= header_size

  claim result == has_ladder(bytes, ladder)

  for at in 0..max_lines {
    if bytes.load_le16(ladder_offset + 2 * at) != line_code(ladder, at) { return false }
  }

  true
}

// Level 0 has no borderline standing, and means the same on every ladder.
inline fn made_borderline(standing: Standing) -> Standing {
  with_rung(if standing.rung == 0 { 0 } else { (standing.rung - 1) | 1 })
}

fn is_intact(bytes: [u8]) -> Bool {
  end = bytes.size - checksum_size
  end >= header_size
    and bytes.load_le32(0) == mark
    and bytes.load_le32(end) == crc.crc32(0, bytes[..end])
}

fn check_size(bytes: [u8], size: Size) fails LoadError {
  if bytes.size < size { fail :too_few_bytes(size) }
  if bytes.size > size { fail :too_many_bytes(size) }
}

// The first user of each pair gets the low half of the byte.
fn save_standings(memory: [Standing], edit bytes: [u8]) {
  require bytes.size == standings_size(memory.size)

  claim are_saved(memory, bytes)

  pairs = memory.size / 2
  for at in 0..pairs {
    bytes[at] = half_byte(memory[2 * at]) + 16 * half_byte(memory[2 * at + 1])
  }

  if memory.size % 2 == 1 { bytes[pairs] = half_byte(memory[memory.size - 1]) }
}

// The headerless layout is just these bytes.
pub fn load_standings(bytes: [u8], edit memory: [Standing]) fails LoadError {
  claim succeeds == are_standings(bytes, memory.size)
  claim if succeeds { are_loaded(bytes, memory) } else { memory == old memory }

  check_size(bytes, standings_size(memory.size))

  // Saving can write any byte for a pair, so only an odd user's can be wrong. That user goes first,
  // so that a failure changes nothing.
  pairs = memory.size / 2
  if memory.size % 2 == 1 {
    if bytes[pairs] >= 16 { fail :bad_last_byte }
    memory[memory.size - 1] = with_rung(bytes[pairs])
  }

  for at in 0..pairs {
    memory[2 * at] = with_rung(bytes[at] % 16)
    memory[2 * at + 1] = with_rung(bytes[at] / 16)
  }
}

// There are 17 rungs, which is one too many, so level 8 is always saved as borderline. At worst,
// that lists a user who hasn't moved. Saving anyone who is borderline as if they weren't could hide
// a crossing.
inline fn half_byte(standing: Standing) -> u8 { min(standing.rung, 15) }

// A standing's number, as README.md gives it.
spec fn number_of(standing: Standing) -> Int {
  if standing.level() == 8 { 15 } else { 2 * standing.level() - Int(standing.is_borderline()) }
}

// The number in a user's half of their byte.
pub spec fn number_at(bytes: [u8], user: Int) -> Int {
  require 0 <= user < 2 * bytes.size

  if user % 2 == 0 { bytes[user / 2] % 16 } else { bytes[user / 2] / 16 }
}

// Whether the bytes have a half for each user, and at most one spare half, which is zero.
pub spec fn are_standings(bytes: [u8], users: Int) -> Bool {
  users == 2 * bytes.size
    or (users > 0 and users == 2 * bytes.size - 1 and number_at(bytes, users) == 0)
}

pub spec fn are_saved(memory: [Standing], bytes: [u8]) -> Bool {
  are_standings(bytes, memory.size)
    and every user, standing in memory { number_at(bytes, user) == number_of(standing) }
}

// Two standings are saved as 15, and this says which of them comes back.
pub spec fn are_loaded(bytes: [u8], memory: [Standing]) -> Bool {
  are_saved(memory, bytes)
    and every standing in memory { standing.level() < 8 or standing.is_borderline() }
}

// These give the whole layout by README.md's numbers, and not by the code's constants.
pub spec fn standings_in(bytes: [u8]) -> [u8] {
  require bytes.size >= 32

  bytes[28..bytes.size - 4]
}

pub spec fn is_loadable(bytes: [u8], users: Int) -> Bool {
  bytes.size >= 32
    and bytes[..4] == "URM1".bytes
    and bytes.load_le64(4) == users
    and are_standings(standings_in(bytes), users)
    and has_checksum(bytes)
}

pub spec fn has_checksum(bytes: [u8]) -> Bool {
  bytes.size >= 4 and bytes.load_le32(bytes.size - 4) == crc.crc32_of(0, bytes[..bytes.size - 4])
}

pub spec fn has_ladder(bytes: [u8], ladder: Ladder) -> Bool {
  bytes.size >= 28 and every at in 0..8 { bytes.load_le16(12 + 2 * at) == line_code(ladder, at) }
}

pub spec fn is_saved(memory: [Standing], ladder: Ladder, bytes: [u8]) -> Bool {
  is_loadable(bytes, memory.size)
    and has_ladder(bytes, ladder)
    and are_saved(memory, standings_in(bytes))
}

pub spec fn is_loaded(bytes: [u8], ladder: Ladder, memory: [Standing]) -> Bool {
  require is_loadable(bytes, memory.size)

  if has_ladder(bytes, ladder) { return are_loaded(standings_in(bytes), memory) }
  every user, standing in memory {
    standing.level() == (number_at(standings_in(bytes), user) + 1) / 2
      and standing.is_borderline() == (standing.level() > 0)
  }
}
