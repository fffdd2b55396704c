// Saves a memory of standings as bytes, and loads it again. The bytes are a header, a body and a
// checksum of both. body.stet writes and reads the body, and layout.stet says what it all holds.

must not panic

import crc

import ./body
import ./ladders { Ladder, Standing, max_lines }
import ./layout

// The header starts with the bytes of "URM1", so that no blank file can pass for a memory.
const mark: u32 = 0x314d_5255
const user_count_offset = 4
const ladder_offset = 12
const header_size = ladder_offset + 2 * max_lines
const checksum_size = 4

// A share's code in the header is the bits of its record, and no share packs as either of these.
const no_line_code: u16 = 0
const over_limit_code: u16 = 0xffff

// Why saved bytes were refused. A Size is how many bytes the memory takes, and a u64 is how many
// users were saved.
pub type LoadError =
  | too_few_bytes(Size)
  | too_many_bytes(Size)
  | damaged
  | wrong_user_count(u64)
  | bad_last_byte

pub LoadError is Shown {
  fn text(self) -> LogLine {
    match self {
      :too_few_bytes(size) => "there are too few bytes for this memory, which takes {size}"
      :too_many_bytes(size) => "there are too many bytes for this memory, which takes {size}"
      :damaged => "the bytes are damaged, or aren't a saved memory"
      :wrong_user_count(saved) =>
        "this memory has a different number of users from the {saved} saved"
      :bad_last_byte => "the last byte should hold one user, but its high four bits aren't zero"
    }
  }
}

pub fn saved_size(users: Size) -> Size { header_size + body.size_for(users) + checksum_size }

pub fn save(memory: [Standing], ladder: Ladder, edit bytes: [u8]) {
  require bytes.size == saved_size(memory.size)

  claim layout.file_holds(bytes, ladder, memory)

  end = bytes.size - checksum_size
  bytes.store_le32(0, mark)
  bytes.store_le64(user_count_offset, u64(memory.size))
  for at in 0..max_lines {
    bytes.store_le16(ladder_offset + 2 * at, line_code(ladder, at))
  }

  body.write(memory, edit bytes[header_size..end])
  bytes.store_le32(end, crc.crc32(0, bytes[..end]))
}

pub fn load(bytes: [u8], ladder: Ladder, edit memory: [Standing]) fails LoadError {
  claim succeeds == layout.is_valid_file(bytes, memory.size)
  claim if succeeds {
    layout.is_loaded_from_file(bytes, ladder, memory)
  } else {
    memory == old memory
  }

  // The header's number of users says more than a size does, but only if it's undamaged. Bytes
  // that were cut short have a bad checksum too, so the size comes before damage.
  is_intact = has_mark_and_checksum(bytes)
  if is_intact { check_user_count(bytes, memory.size) }
  check_size(bytes, saved_size(memory.size))
  if not is_intact { fail :damaged }
  load_body(bytes[header_size..bytes.size - checksum_size], edit memory)

  // The same level can mean something else on another ladder. A look always lists a user whom it
  // remembers as borderline, since they either still are or have a new standing.
  if not has_line_codes(bytes, ladder) {
    for edit standing in memory { standing = ladders.made_borderline(standing) }
  }
}

pub fn load_headerless(bytes: [u8], edit memory: [Standing]) fails LoadError {
  claim succeeds == layout.is_valid_body(bytes, memory.size)
  claim if succeeds { layout.is_read_from_body(bytes, memory) } else { memory == old memory }

  check_size(bytes, body.size_for(memory.size))
  load_body(bytes, edit memory)
}

fn load_body(bytes: [u8], edit memory: [Standing]) fails LoadError {
  require bytes.size == body.size_for(memory.size)

  if body.has_bad_last_byte(bytes, memory.size) { fail :bad_last_byte }
  body.read(bytes, edit memory)
}

fn has_mark_and_checksum(bytes: [u8]) -> Bool {
  end = bytes.size - checksum_size
  end >= header_size
    and bytes.load_le32(0) == mark
    and bytes.load_le32(end) == crc.crc32(0, bytes[..end])
}

fn check_user_count(bytes: [u8], users: Size) fails LoadError {
  require bytes.size >= header_size

  saved = bytes.load_le64(user_count_offset)
  if saved != users { fail :wrong_user_count(saved) }
}

fn check_size(bytes: [u8], size: Size) fails LoadError {
  if bytes.size < size { fail :too_few_bytes(size) }
  if bytes.size > size { fail :too_many_bytes(size) }
}

fn has_line_codes(bytes: [u8], ladder: Ladder) -> Bool {
  require bytes.size >= header_size

  claim result == layout.file_names_ladder(bytes, ladder)

  for at in 0..max_lines {
    if bytes.load_le16(ladder_offset + 2 * at) != line_code(ladder, at) { return false }
  }

  true
}

// The header has each line's code, and not a hash of them, so that no two ladders can be taken for
// each other.
pub fn line_code(ladder: Ladder, at: Size) -> u16 {
  if at >= ladder.size { return no_line_code }

  ladders.share_bits(ladder, at) else over_limit_code
}
