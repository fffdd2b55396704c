// Lists the users who have moved on a ladder since a memory last saw them.

must not panic

import masks

import ./ladders { Ladder, Standing, block_size, with_step }
import ./ratio { Ratio }
import ./scans { Batch }

// A user whom a look lists. The two standings are the same only if they're borderline. `Move {}` is
// a blank, to fill a new buffer with.
pub data Move {
  user: Size = 0,
  remembered: Standing = Standing.fresh(),
  present: Standing = Standing.fresh(),
}

// Reads one record at a time, and so defines what a look does.
pub fn look_singly(
  records: [Ratio],
  ladder: Ladder,
  edit memory: [Standing],
  from: Size,
  edit found: [Move],
) -> Batch {
  require from <= records.size, found.size > 0, memory.size == records.size

  var count: Size = 0
  for user in from..records.size {
    present = ladder.standing(records[user])
    if is_listed(memory[user], present) {
      if count == found.size { return Batch { count, next: user } }
      found[count] = Move { user, remembered: memory[user], present }
      memory[user] = present
      count += 1
    }
  }

  Batch { count, next: records.size }
}

// A look waits for memory more than for anything else.
const prefetch_distance = 4096

// Works out a block's standings with vector instructions, and then visits only the users to list.
pub simd fn look_blocks(
  records: [Ratio],
  ladder: Ladder,
  edit memory: [Standing],
  from: Size,
  edit found: [Move],
) -> Batch {
  require from <= records.size, found.size > 0, memory.size == records.size

  claim same as look_singly

  var count: Size = 0, at = from
  while at < records.size {
    records.prefetch(at + prefetch_distance)
    records.prefetch(at + prefetch_distance + block_size / 2)
    memory.prefetch(at + prefetch_distance)

    end = min(at + block_size, records.size)
    steps = ladders.block_steps(records, ladder, at)
    var unlisted = block_mask(memory, steps, at)
    while unlisted != 0 {
      user = at + masks.first_set_bit(unlisted)
      if count == found.size { return Batch { count, next: user } }
      present = with_step(steps[user - at])
      found[count] = Move { user, remembered: memory[user], present }
      memory[user] = present
      count += 1
      unlisted = masks.clear_first_set_bit(unlisted)
    }

    at = end
  }

  Batch { count, next: records.size }
}

// Returns a mask whose bit k is set if there's a user at + k, and they should be listed.
inline fn block_mask(memory: [Standing], steps: [u8; block_size], at: Size) -> u64 {
  if at + block_size <= memory.size {
    block = memory[at..at + block_size]
    low = masks.bitmask_x32(k => is_listed(block[k], with_step(steps[k])))
    high = masks.bitmask_x32(k => is_listed(block[32 + k], with_step(steps[32 + k])))
    return u64(low) | (u64(high) << 32)
  }

  var mask: u64 = 0
  for k in 0..memory.size - at {
    mask |= if is_listed(memory[at + k], with_step(steps[k])) { u64(1) << k } else { 0 }
  }

  mask
}

// A borderline user can cross their line without their record changing, so they're always listed.
fn is_listed(remembered: Standing, present: Standing) -> Bool {
  present != remembered or present.is_borderline()
}
