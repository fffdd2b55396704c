// Saves a memory of standings as bytes, with two users in each, and loads it again.

must not panic

import ./ladders { Standing, with_step }

// Why saved bytes were refused. A number is how many bytes the memory takes.
pub type LoadError = too_few_bytes(Size) | too_many_bytes(Size) | bad_last_byte

pub LoadError is Shown {
  fn text(self) -> LogLine {
    match self {
      :too_few_bytes(size) => "there are too few bytes for this memory, which takes {size}"
      :too_many_bytes(size) => "there are too many bytes for this memory, which takes {size}"
      :bad_last_byte => "the last byte should hold one user, but its high four bits aren't zero"
    }
  }
}

pub fn saved_size(users: Size) -> Size { (users + 1) / 2 }

// The first user of each pair gets the low half of the byte.
pub fn save(memory: [Standing], edit bytes: [u8]) {
  require bytes.size == saved_size(memory.size)

  claim is_saved(memory, bytes)

  pairs = memory.size / 2
  for at in 0..pairs {
    bytes[at] = half_byte(memory[2 * at]) + 16 * half_byte(memory[2 * at + 1])
  }

  if memory.size % 2 == 1 { bytes[pairs] = half_byte(memory[memory.size - 1]) }
}

pub fn load(bytes: [u8], edit memory: [Standing]) fails LoadError {
  claim succeeds == is_loadable(bytes, memory.size)
  claim if succeeds { is_loaded(bytes, memory) } else { memory == old memory }

  size = saved_size(memory.size)
  if bytes.size < size { fail :too_few_bytes(size) }
  if bytes.size > size { fail :too_many_bytes(size) }

  // Saving can write any byte for a pair, so only an odd user's can be wrong. That user goes first,
  // so that a failure changes nothing.
  pairs = memory.size / 2
  if memory.size % 2 == 1 {
    if bytes[pairs] >= 16 { fail :bad_last_byte }
    memory[memory.size - 1] = with_step(bytes[pairs])
  }

  for at in 0..pairs {
    memory[2 * at] = with_step(bytes[at] % 16)
    memory[2 * at + 1] = with_step(bytes[at] / 16)
  }
}

// There are 17 steps, which is one too many, so level 8 is always saved as borderline. At worst,
// that lists a user who hasn't moved. Saving anyone who is borderline as if they weren't could hide
// a crossing.
inline fn half_byte(standing: Standing) -> u8 { min(standing.step, 15) }

// A standing's number, as README.md gives it.
spec fn number_of(standing: Standing) -> Int {
  if standing.level() == 8 { 15 } else { 2 * standing.level() - Int(standing.is_borderline()) }
}

// The number in a user's half of their byte.
spec fn number_at(bytes: [u8], user: Int) -> Int {
  require 0 <= user < 2 * bytes.size

  if user % 2 == 0 { bytes[user / 2] % 16 } else { bytes[user / 2] / 16 }
}

// Whether the bytes have a half for each user, and at most one spare half, which is zero.
pub spec fn is_loadable(bytes: [u8], users: Int) -> Bool {
  users == 2 * bytes.size
    or (users > 0 and users == 2 * bytes.size - 1 and number_at(bytes, users) == 0)
}

pub spec fn is_saved(memory: [Standing], bytes: [u8]) -> Bool {
  is_loadable(bytes, memory.size)
    and every user, standing in memory { number_at(bytes, user) == number_of(standing) }
}

// Two standings are saved as 15, and this says which of them comes back.
pub spec fn is_loaded(bytes: [u8], memory: [Standing]) -> Bool {
  is_saved(memory, bytes)
    and every standing in memory { standing.level() < 8 or standing.is_borderline() }
}
