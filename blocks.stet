// Scans and looks both go a block of users at a time. Vector instructions make a mask of the users
// to list, and then only those are visited. Each keeps its own short loop, since a shared iterator
// over the blocks made a look that lists many users slower by a quarter or more.

must not panic

part proofs/blocks

import masks

// A block is as many users as a mask has bits.
pub const block_size = 64

// Returns a mask whose bit k is set if there's an item at + k, and `is_wanted(k, item)`.
pub inline fn block_mask<T>(
  items: [T],
  at: Size,
  is_wanted: pure fn(masks.Lane64, T) -> Bool,
) -> u64 {
  claim every k in 0..block_size {
    has_bit(result, k) == (at + k < items.size and is_wanted(k, items[at + k]))
  }

  if at + block_size <= items.size {
    // Two masks of 32 compile to fewer instructions than one of 64.
    block = items[at..at + block_size]
    low = masks.bitmask_x32(k => is_wanted(k, block[k]))
    high = masks.bitmask_x32(k => is_wanted(32 + k, block[32 + k]))
    return u64(low) | (u64(high) << 32)
  }

  var mask: u64 = 0
  for k in 0..items.size - at {
    mask |= if is_wanted(k, items[at + k]) { u64(1) << k } else { 0 }
  }

  mask
}
