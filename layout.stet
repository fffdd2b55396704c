// What a saved memory's bytes hold, for the claims on saving and loading. A file is all of the
// bytes, and its body is the standings in the middle. This is meant to catch a slip in saving.stet
// or body.stet, so it spells out README.md's numbers, and mustn't share a constant with them.

import crc

import ./ladders { Ladder, Standing }
import ./saving

pub spec fn is_valid_file(file: [u8], users: Int) -> Bool {
  file.size >= 32
    and file[..4] == "URM1".bytes
    and file.load_le64(4) == users
    and is_valid_body(body_of(file), users)
    and file_has_checksum(file)
}

// Whether this is the file that saving the memory writes.
pub spec fn file_holds(file: [u8], ladder: Ladder, memory: [Standing]) -> Bool {
  is_valid_file(file, memory.size)
    and file_names_ladder(file, ladder)
    and body_holds(body_of(file), memory)
}

// Whether this is the memory that loading the file with this ladder gives.
pub spec fn is_loaded_from_file(file: [u8], ladder: Ladder, memory: [Standing]) -> Bool {
  require is_valid_file(file, memory.size)

  if file_names_ladder(file, ladder) { return is_read_from_body(body_of(file), memory) }
  every user, standing in memory {
    standing.level() == (number_at(body_of(file), user) + 1) / 2
      and standing.is_borderline() == (standing.level() > 0)
  }
}

pub spec fn file_has_checksum(file: [u8]) -> Bool {
  file.size >= 4 and file.load_le32(file.size - 4) == crc.crc32_of(0, file[..file.size - 4])
}

// This does share `line_code` with the code, so `what_a_line_code_is` holds that to README.md.
pub spec fn file_names_ladder(file: [u8], ladder: Ladder) -> Bool {
  file.size >= 28
    and every at in 0..8 { file.load_le16(12 + 2 * at) == saving.line_code(ladder, at) }
}

pub spec fn body_of(file: [u8]) -> [u8] {
  require file.size >= 32

  file[28..file.size - 4]
}

// Whether the body has half a byte for each user, and at most one spare half, which is zero.
pub spec fn is_valid_body(body: [u8], users: Int) -> Bool {
  users == 2 * body.size
    or (users > 0 and users == 2 * body.size - 1 and number_at(body, users) == 0)
}

pub spec fn body_holds(body: [u8], memory: [Standing]) -> Bool {
  is_valid_body(body, memory.size)
    and every user, standing in memory { number_at(body, user) == number_of(standing) }
}

// Two standings are saved as 15, and this says which of them comes back.
pub spec fn is_read_from_body(body: [u8], memory: [Standing]) -> Bool {
  body_holds(body, memory)
    and every standing in memory { standing.level() < 8 or standing.is_borderline() }
}

// The number in a user's half of their byte.
pub spec fn number_at(body: [u8], user: Int) -> Int {
  require 0 <= user < 2 * body.size

  if user % 2 == 0 { body[user / 2] % 16 } else { body[user / 2] / 16 }
}

// The number that a standing is saved as.
spec fn number_of(standing: Standing) -> Int {
  if standing.level() == 8 { 15 } else { 2 * standing.level() - Int(standing.is_borderline()) }
}
