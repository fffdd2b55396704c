// The step that the scans' and the looks' proofs both take for each user in a mask.

part of blocks

// Whether the mask of the block at..end has just the wanted users from `next` on.
pub spec fn has_rest(mask: u64, at: Int, next: Int, end: Int, is_wanted: fn(Int) -> Bool) -> Bool {
  at <= next <= end <= at + block_size and every k in 0..block_size {
    has_bit(mask, k) == (next <= at + k < end and is_wanted(at + k))
  }
}

// Going straight to the mask's first user, or to the block's end if it has none, passes nobody who
// is wanted.
pub proof fn nobody_is_passed(mask: u64, at: Int, next: Int, end: Int, is_wanted: fn(Int) -> Bool) {
  require has_rest(mask, at, next, end, is_wanted)

  spec stop = if mask == 0 { end } else { at + masks.first_set_bit(mask) }
  claim mask == 0 or (next <= stop < end and is_wanted(stop))
  claim every user in next..stop { not is_wanted(user) }
}
