import random
import sim
import tasks

import ./ladders { Line }
import ./samples {
  any_lines, described, edge_records, eight_lines, fresh, look_once, model_standing,
  model_threshold, packed, percent_lines, six_users, usual_ladder, written,
}
import ./usage_ratios { look }

test "a look lists who has gone up or down since the last one" {
  var records = six_users(), memory = fresh(6)
  expect look_once(records, usual_ladder(), edit memory)
    == ["2: 0 to 1", "3: 0 to 2", "4: 0 to 3", "5: 0 to 3"]
  expect look_once(records, usual_ladder(), edit memory).is_empty()

  records[1] = Ratio.pack(1200, 1000)
  records[2] = Ratio.pack(880, 1000)
  records[3] = Ratio.pack(1000, 1200)
  records[4] = Ratio.pack(0, 1000)
  records[5] = Ratio.pack(0, 0)
  records[5] = Ratio.pack(1, 0)
  expect look_once(records, usual_ladder(), edit memory) == ["1: 0 to 3", "3: 2 to 1", "4: 3 to 0"]
}

test "a user is listed for as long as they're borderline, and once more when they stop" {
  var memory = fresh(1), looks = List<Text>()
  for usage in [u64(89_999), 89_999, 90_000, 95_000, 95_000, 89_999, 85_000, 85_000] {
    looks.push(look_once([Ratio.pack(usage, 100_000)], usual_ladder(), edit memory).join(""))
  }

  expect looks == [
    "0: 0 to 2b", "0: 2b to 2b", "0: 2b to 2b", "0: 2b to 2", "", "0: 2 to 2b", "0: 2b to 1", "",
  ]
}

test "a user who doesn't fit isn't remembered, and anyone may be repacked between batches" {
  var records = six_users(), memory = fresh(6), found = [Move {}; 2]
  expect look(records, usual_ladder(), edit memory, 0, edit found) == Batch { count: 2, next: 4 }
  expect described(found) == ["2: 0 to 1", "3: 0 to 2"]
  expect memory.map(written) == ["0", "0", "1", "2", "0", "0"]

  records[2] = Ratio.pack(950, 1000)
  records[4] = Ratio.pack(100, 1000)
  expect look(records, usual_ladder(), edit memory, 4, edit found) == Batch { count: 1, next: 6 }
  expect described(found) == ["5: 0 to 3", "3: 0 to 2"]  // The second is left from the first batch.
  expect look_once(records, usual_ladder(), edit memory) == ["2: 1 to 2"]
}

test "a new or refreshed entry starts from level 0, and each memory is on its own" {
  var records = packed([(85, 100), (95, 100)]), memory = fresh(2), other = fresh(3)
  expect look_once(records, usual_ladder(), edit memory) == ["0: 0 to 1", "1: 0 to 2"]

  records.push(Ratio.pack(2, 1))
  memory.push(Standing.fresh())
  memory[0] = Standing.fresh()
  expect look_once(records, usual_ladder(), edit memory) == ["0: 0 to 1", "2: 0 to 3"]
  expect look_once(records, usual_ladder(), edit other) == ["0: 0 to 1", "1: 0 to 2", "2: 0 to 3"]
}

test "a move whose remembered standing is put back is listed again, unless the user goes back too" {
  var memory = fresh(1), found = [Move {}; 8]
  _ = look_once([Ratio.pack(1001, 1000)], usual_ladder(), edit memory)
  for _ in 0..2 {
    batch = look([Ratio.pack(0, 1000)], usual_ladder(), edit memory, 0, edit found)
    expect described(found[..batch.count]) == ["0: 3 to 0"]
    memory[found[0].user] = found[0].remembered
  }

  expect look_once([Ratio.pack(1200, 1000)], usual_ladder(), edit memory).is_empty()
}

test "a move that's put back between batches waits for the next look" {
  var memory = fresh(6), found = [Move {}; 2]
  expect look(six_users(), usual_ladder(), edit memory, 0, edit found).next == 4
  expect described(found) == ["2: 0 to 1", "3: 0 to 2"]
  memory[2] = found[0].remembered

  expect look(six_users(), usual_ladder(), edit memory, 4, edit found).next == 6
  expect described(found) == ["4: 0 to 3", "5: 0 to 3"]
  expect memory.map(written) == ["0", "0", "0", "2", "3", "3"]
  expect look_once(six_users(), usual_ladder(), edit memory) == ["2: 0 to 1"]
  expect look_once(six_users(), usual_ladder(), edit memory).is_empty()
}

test "with a changed ladder, standings are compared as they are" {
  var memory = fresh(6)
  _ = look_once(six_users(), usual_ladder(), edit memory)
  expect look_once(six_users(), Ladder.new(percent_lines([40])), edit memory)
    == ["1: 0 to 1", "3: 2 to 1", "4: 3 to 1", "5: 3 to 1"]
}

fn look_at(users: Size, remembered: Size, from: Size, room: Size) -> Batch {
  var memory = fresh(remembered), found = List.filled(room, Move {})
  look(List.filled(users, Ratio.pack(2, 1)), usual_ladder(), edit memory, from, edit found)
}

test "a caller's mistake panics in a look" {
  sim.allow_panics(1)
  users: Size = each(1, 3000)
  (remembered, from, room) =
    each((users, 0, 0), (users, users + 1, 8), (users - 1, 0, 8), (users + 1, 0, 8))
  expect tasks.isolated(() => look_at(users, remembered, from, room)) fails tasks.StopReport {
    reason: :panic,
    ..,
  }
}

test "a look may start at the very end, with room for one user" {
  users: Size = each(0, 1, 3000)
  expect look_at(users, users, users, 1) == Batch { count: 0, next: users }
}

// Takes one batch, and checks all that it did against a model that goes a user at a time.
fn expect_model_batch(
  records: [Ratio],
  lines: [Line],
  edit memory: [Standing],
  from: Size,
  room: Size,
) {
  var wanted = List<Text>(), remembered = memory.map(written), next = records.size
  for user in from..records.size {
    present = model_standing(lines, records[user])
    if present == remembered[user] and not present.ends_with("b") { continue }
    if wanted.size == room {
      next = user
      break
    }

    wanted.push("{user}: {remembered[user]} to {present}")
    remembered[user] = present
  }

  blanks = List.filled_by(room, k => Move { user: 1_000_000 + k })
  var found = copy blanks
  expect look(records, Ladder.new(lines), edit memory, from, edit found)
    == Batch { count: wanted.size, next }
  expect described(found[..wanted.size]) == wanted and found[wanted.size..] == blanks[wanted.size..]
  expect memory.map(written) == remembered
}

test "looks agree with the model, as users are repacked and the ladder changes" (seed: u64) {
  var rng = random.new(seed), lines = any_lines(edit rng)
  var records = List.filled(rng.between(1, 300), Ratio.pack(0, 1)), memory = fresh(records.size)
  for _ in 0..6 {
    if rng.chance(0.2) { lines = any_lines(edit rng) }
    edges = edge_records(lines.map(model_threshold))
    for _ in 0..rng.below(1 << rng.below(10)) {
      records[rng.below(records.size)] = edges[rng.below(edges.size)]
    }

    from = if rng.chance(0.5) { 0 } else { rng.below(records.size + 1) }
    expect_model_batch(records, lines, edit memory, from, rng.between(1, 1 << rng.below(10)))
  }
}

// With a limit of 100,000, some of these are on opposite sides of a line and yet pack the same.
const near_lines: List<u64> = [0, 79_999, 80_000, 85_000, 89_999, 90_000, 100_000, 100_001]

test "no crossing is missed, by the exact usages" (seed: u64) {
  var rng = random.new(seed), usages = List.filled(100, u64(0)), last_levels = List.filled(100, 0)
  var records = List.filled(100, Ratio.pack(0, 100_000)), memory = fresh(100), from: Size = 0
  for _ in 0..30 {
    for _ in 0..10 {
      user = rng.below(100)
      usages[user] = near_lines[rng.below(near_lines.size)]
      records[user] = Ratio.pack(usages[user], 100_000)
    }

    var found = List.filled(rng.between(1, 40), Move {})
    batch = look(records, usual_ladder(), edit memory, from, edit found)
    for user in from..batch.next {
      level = [80_000, 90_000, 100_001].count(line => usages[user] >= line)
      expect level == last_levels[user] or found[..batch.count].any(move => move.user == user)
      last_levels[user] = level
    }

    from = batch.next % 100
  }
}

test "one user's move is found at any place in a block, or in what's left after the blocks" {
  size: Size = each(1, 63, 64, 65, 131)
  for user in 0..size {
    var records = List.filled(size, Ratio.pack(0, 1)), memory = fresh(size)
    for (usage, move) in [(u64(80), "0 to 1b"), (80, "1b to 1b"), (101, "1b to 3"), (1, "3 to 0")] {
      records[user] = Ratio.pack(usage, 100)
      expect look_once(records, usual_ladder(), edit memory) == ["{user}: {move}"]
    }
  }
}

test "a look agrees with the model wherever the buffer fills up" {
  lines = eight_lines()
  records = List.filled_by(131, user => Ratio.pack(u64(user % 18), 20))
  from: Size = each(0, 1, 67)
  for room in 1..=131 {
    var memory = fresh(131)
    expect_model_batch(records, lines, edit memory, from, room)
  }
}
