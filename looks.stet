// Lists the users who have moved on a ladder since a memory last saw them.

must not panic

import masks

import ./blocks { block_mask, block_size }
import ./ladders { Ladder, Standing, rung_of, with_rung }
import ./ratio { Ratio }
import ./scans { Batch }

// A user whom a look lists. The two standings are the same only if they're borderline. `Move {}` is
// a blank, to fill a new buffer with.
pub data Move {
  user: Size = 0,
  remembered: Standing = Standing.fresh(),
  present: Standing = Standing.fresh(),
}

// Reads one record at a time, and so defines what a look does.
pub fn look_singly(
  records: [Ratio],
  ladder: Ladder,
  edit memory: [Standing],
  from: Size,
  edit found: [Move],
) -> Batch {
  require from <= records.size, found.size > 0, memory.size == records.size

  claim never allocates
  claim never frees
  claim is_look(records, ladder, old memory, memory, from, old found, found, result)

  var count: Size = 0
  for user in from..records.size {
    // The users before this one are listed and remembered, and nothing else has changed.
    invariant are_due_moves(records, ladder, old memory, from, user, found[..count])
      and remembers(records, ladder, old memory, from, user, memory)
      and every k in count..found.size { found[k] == (old found)[k] }

    present = ladder.standing(records[user])
    if is_listed(memory[user], present) {
      if count == found.size { return Batch { count, next: user } }
      found[count] = Move { user, remembered: memory[user], present }
      memory[user] = present
      count += 1
    }
  }

  Batch { count, next: records.size }
}

// A look waits for memory more than for anything else.
const prefetch_distance = 4096

// Works out a block's standings with vector instructions, and then visits only the users to list.
pub simd fn look_blocks(
  records: [Ratio],
  ladder: Ladder,
  edit memory: [Standing],
  from: Size,
  edit found: [Move],
) -> Batch {
  require from <= records.size, found.size > 0, memory.size == records.size

  claim same as look_singly
  claim never allocates
  claim never frees

  var count: Size = 0, at = from
  while at < records.size {
    invariant from <= at <= records.size and count <= found.size
    invariant count == look_singly.after(at - from).count
    invariant found == look_singly.after(at - from).found
    invariant memory == look_singly.after(at - from).memory

    records.prefetch(at + prefetch_distance)
    records.prefetch(at + prefetch_distance + block_size / 2)
    memory.prefetch(at + prefetch_distance)

    end = min(at + block_size, records.size)
    rungs = ladders.block_rungs(records, ladder, at)
    var unlisted =
      block_mask(memory, at, (k, remembered) => is_listed(remembered, with_rung(rungs[k])))

    // For the proof: the users before `next` are done, and the mask has the block's others to list.
    spec var next = at
    while unlisted != 0 {
      invariant count <= found.size
      invariant count == look_singly.after(next - from).count
      invariant found == look_singly.after(next - from).found
      invariant memory == look_singly.after(next - from).memory
      invariant blocks.has_rest(unlisted, at, next, end, i => is_due(records, ladder, memory, i))

      proof blocks.nobody_is_passed(
        unlisted,
        at,
        next,
        end,
        i => is_due(records, ladder, memory, i),
      )
      user = at + masks.first_set_bit(unlisted)

      // The single look passes over the users in between, and lists none of them.
      prove every i in next..user + 1 {
        count == look_singly.after(i - from).count
          and found == look_singly.after(i - from).found
          and memory == look_singly.after(i - from).memory
      }

      if count == found.size { return Batch { count, next: user } }
      present = with_rung(rungs[user - at])
      found[count] = Move { user, remembered: memory[user], present }
      memory[user] = present
      count += 1
      unlisted = masks.clear_first_set_bit(unlisted)
      spec next = user + 1
    }

    // The single look lists nobody in the rest of the block either.
    proof blocks.nobody_is_passed(unlisted, at, next, end, i => is_due(records, ladder, memory, i))
    prove every i in next..end + 1 {
      count == look_singly.after(i - from).count
        and found == look_singly.after(i - from).found
        and memory == look_singly.after(i - from).memory
    }

    at = end
  }

  Batch { count, next: records.size }
}

// A borderline user can cross their line without their record changing, so they're always listed.
fn is_listed(remembered: Standing, present: Standing) -> Bool {
  present != remembered or present.is_borderline()
}

// Whether a look should list this user.
pub spec fn is_due(records: [Ratio], ladder: Ladder, memory: [Standing], user: Int) -> Bool {
  0 <= user < min(records.size, memory.size)
    and (rung_of(ladder, records[user]) != memory[user].rung
      or rung_of(ladder, records[user]) % 2 == 1)
}

// Whether `moves` has an entry for each user in from..to who is due, in order, and no others.
pub spec fn are_due_moves(
  records: [Ratio],
  ladder: Ladder,
  memory: [Standing],
  from: Int,
  to: Int,
  moves: [Move],
) -> Bool {
  moves.map(move => Int(move.user))
      == range_list(from, to).filter(user => is_due(records, ladder, memory, user))
    and every move in moves {
      move.user < min(records.size, memory.size)
        and move.remembered == memory[move.user]
        and move.present.rung == rung_of(ladder, records[move.user])
    }
}

// Whether the memory has the present standings of the users in from..to, and is otherwise as
// before.
pub spec fn remembers(
  records: [Ratio],
  ladder: Ladder,
  before: [Standing],
  from: Int,
  to: Int,
  memory: [Standing],
) -> Bool {
  memory.size == records.size and before.size == records.size and every user in 0..records.size {
    memory[user].rung
      == if from <= user < to { rung_of(ladder, records[user]) } else { before[user].rung }
  }
}

// All that a call of a look does.
pub spec fn is_look(
  records: [Ratio],
  ladder: Ladder,
  memory_before: [Standing],
  memory: [Standing],
  from: Int,
  found_before: [Move],
  found: [Move],
  batch: Batch,
) -> Bool {
  batch.count <= found.size
    and found.size == found_before.size
    and from <= batch.next <= records.size
    and are_due_moves(records, ladder, memory_before, from, batch.next, found[..batch.count])
    and remembers(records, ladder, memory_before, from, batch.next, memory)
    and found[batch.count..] == found_before[batch.count..]
    and (batch.next == records.size
      or (batch.count == found.size and is_due(records, ladder, memory_before, batch.next)))
}
