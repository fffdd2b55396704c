// The body of a saved memory, which is its standings with two users in each byte. saving.stet puts
// a header and a checksum around it. The earlier layout is a body alone.

must not panic

import ./ladders { Standing, with_rung }
import ./layout { body_holds, is_read_from_body, is_valid_body }

pub fn size_for(users: Size) -> Size { (users + 1) / 2 }

// The first user of each pair gets the low half of the byte.
pub fn write(memory: [Standing], edit bytes: [u8]) {
  require bytes.size == size_for(memory.size)

  claim body_holds(bytes, memory)

  pairs = memory.size / 2
  for at in 0..pairs {
    bytes[at] = half_byte(memory[2 * at]) + 16 * half_byte(memory[2 * at + 1])
  }

  if memory.size % 2 == 1 { bytes[pairs] = half_byte(memory[memory.size - 1]) }
}

// There are 17 rungs, which is one too many, so level 8 is always saved as borderline. At worst,
// that lists a user who hasn't moved. Saving anyone who is borderline as if they weren't could hide
// a crossing.
inline fn half_byte(standing: Standing) -> u8 { min(standing.rung, 15) }

// Saving can write any byte for a pair, so only an odd user's can be wrong.
pub fn has_bad_last_byte(bytes: [u8], users: Size) -> Bool {
  require bytes.size == size_for(users)

  claim result == not is_valid_body(bytes, users)

  users % 2 == 1 and bytes[users / 2] >= 16
}

pub fn read(bytes: [u8], edit memory: [Standing]) {
  require bytes.size == size_for(memory.size), not has_bad_last_byte(bytes, memory.size)

  claim is_read_from_body(bytes, memory)

  pairs = memory.size / 2
  for at in 0..pairs {
    memory[2 * at] = with_rung(bytes[at] % 16)
    memory[2 * at + 1] = with_rung(bytes[at] / 16)
  }

  if memory.size % 2 == 1 { memory[memory.size - 1] = with_rung(bytes[pairs]) }
}
