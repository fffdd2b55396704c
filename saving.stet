// Saves a memory of standings as bytes, with two users in each.

must not panic

import ./ladders { Standing }

pub fn saved_size(users: Size) -> Size { (users + 1) / 2 }

// The first user of each pair gets the low half of the byte.
pub fn save(memory: [Standing], edit bytes: [u8]) {
  require bytes.size == saved_size(memory.size)

  pairs = memory.size / 2
  for at in 0..pairs {
    bytes[at] = half_byte(memory[2 * at]) + 16 * half_byte(memory[2 * at + 1])
  }

  if memory.size % 2 == 1 { bytes[pairs] = half_byte(memory[memory.size - 1]) }
}

// There are 17 steps, which is one too many, so level 8 is always saved as borderline. At worst,
// that lists a user who hasn't moved. Saving anyone who is borderline as if they weren't could hide
// a crossing.
inline fn half_byte(standing: Standing) -> u8 { min(standing.step, 15) }
