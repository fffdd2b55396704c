import sim
import tasks

import ./ladders { with_step }
import ./samples { fresh, look_once, six_users, usual_ladder, written }
import ./usage_ratios

fn saved(memory: [Standing]) -> List<u8> {
  // No byte of this may be left over.
  var bytes = List.filled(usage_ratios.saved_size(memory.size), u8(0xaa))
  usage_ratios.save(memory, edit bytes)
  bytes
}

fn six_looked_at() -> List<Standing> {
  var memory = fresh(6)
  _ = look_once(six_users(), usual_ladder(), edit memory)
  memory
}

test "two users take a byte, and an odd one takes a byte alone" {
  (users, size) = each((0, 0), (1, 1), (2, 1), (5, 3), (6, 3), (10_000_000, 5_000_000))
  expect usage_ratios.saved_size(users) == size
}

test "the first user of a pair is in the low half, and an unused half is zero" {
  expect saved(six_looked_at()) == [0x00, 0x42, 0x66]
  expect saved(six_looked_at()[..5]) == [0x00, 0x42, 0x06]
  expect saved(fresh(0)).is_empty()
}

// Memories are on disk with these numbers, so they mustn't change.
test "each standing is saved as the number that README.md gives" {
  standings = List.filled_by(17, step => with_step(u8(step)))
  expect standings.map(standing => "{written(standing)}={saved([standing])[0]}").join(" ")
    == "0=0 1b=1 1=2 2b=3 2=4 3b=5 3=6 4b=7 4=8 5b=9 5=10 6b=11 6=12 7b=13 7=14 8b=15 8=15"
}

fn save_into(users: Size, size: Size) {
  var bytes = List.filled(size, u8(0))
  usage_ratios.save(fresh(users), edit bytes)
}

test "saving panics unless the buffer is exactly the right size" {
  sim.allow_panics(1)
  (users, size) = each((6, 2), (6, 4), (5, 2), (0, 1), (1, 0))
  expect tasks.isolated(() => save_into(users, size)) fails tasks.StopReport { reason: :panic, .. }
}
