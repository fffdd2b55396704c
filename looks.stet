// Lists the users who have moved on a ladder since a memory last saw them.

must not panic

import ./ladders { Ladder, Standing }
import ./ratio { Ratio }
import ./scans { Batch }

// A user whom a look lists. The two standings are the same only if they're borderline. `Move {}` is
// a blank, to fill a new buffer with.
pub data Move {
  user: Size = 0,
  remembered: Standing = Standing.fresh(),
  present: Standing = Standing.fresh(),
}

// Reads one record at a time, and so defines what a look does.
pub fn look_singly(
  records: [Ratio],
  ladder: Ladder,
  edit memory: [Standing],
  from: Size,
  edit found: [Move],
) -> Batch {
  require from <= records.size, found.size > 0, memory.size == records.size

  var count: Size = 0
  for user in from..records.size {
    present = ladder.standing(records[user])
    if is_listed(memory[user], present) {
      if count == found.size { return Batch { count, next: user } }
      found[count] = Move { user, remembered: memory[user], present }
      memory[user] = present
      count += 1
    }
  }

  Batch { count, next: records.size }
}

// A borderline user can cross their line without their record changing, so they're always listed.
fn is_listed(remembered: Standing, present: Standing) -> Bool {
  present != remembered or present.is_borderline()
}
