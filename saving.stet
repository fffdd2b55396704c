// Saves a memory of standings as bytes, with two users in each, and loads it again.

must not panic

import ./ladders { Standing, with_step }

// Why saved bytes were refused. A number is how many bytes the memory takes.
pub type LoadError = too_few_bytes(Size) | too_many_bytes(Size) | bad_last_byte

pub LoadError is Shown {
  fn text(self) -> LogLine {
    match self {
      :too_few_bytes(size) => "there are too few bytes for this memory, which takes {size}"
      :too_many_bytes(size) => "there are too many bytes for this memory, which takes {size}"
      :bad_last_byte => "the last byte should hold one user, but its high four bits aren't zero"
    }
  }
}

pub fn saved_size(users: Size) -> Size { (users + 1) / 2 }

// The first user of each pair gets the low half of the byte.
pub fn save(memory: [Standing], edit bytes: [u8]) {
  require bytes.size == saved_size(memory.size)

  pairs = memory.size / 2
  for at in 0..pairs {
    bytes[at] = half_byte(memory[2 * at]) + 16 * half_byte(memory[2 * at + 1])
  }

  if memory.size % 2 == 1 { bytes[pairs] = half_byte(memory[memory.size - 1]) }
}

pub fn load(bytes: [u8], edit memory: [Standing]) fails LoadError {
  size = saved_size(memory.size)
  if bytes.size < size { fail :too_few_bytes(size) }
  if bytes.size > size { fail :too_many_bytes(size) }

  // Saving can write any byte for a pair, so only an odd user's can be wrong. That user goes first,
  // so that a failure changes nothing.
  pairs = memory.size / 2
  if memory.size % 2 == 1 {
    if bytes[pairs] >= 16 { fail :bad_last_byte }
    memory[memory.size - 1] = with_step(bytes[pairs])
  }

  for at in 0..pairs {
    memory[2 * at] = with_step(bytes[at] % 16)
    memory[2 * at + 1] = with_step(bytes[at] / 16)
  }
}

// There are 17 steps, which is one too many, so level 8 is always saved as borderline. At worst,
// that lists a user who hasn't moved. Saving anyone who is borderline as if they weren't could hide
// a crossing.
inline fn half_byte(standing: Standing) -> u8 { min(standing.step, 15) }
