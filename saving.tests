import codec
import crc
import random
import sim
import tasks

import ./ladders { Line, with_rung }
import ./looks { Move }
import ./ratio { Ratio }
import ./samples {
  any_lines, described, edge_records, eight_lines, fresh, look_once, model_standing,
  model_threshold, six_users, usual_ladder, written,
}
import ./usage_ratios

fn saved(memory: [Standing], ladder: Ladder = usual_ladder()) -> List<u8> {
  // No byte of this may be left over.
  var bytes = List.filled(usage_ratios.saved_size(memory.size), u8(0xaa))
  usage_ratios.save(memory, ladder, edit bytes)
  bytes
}

// The bytes between the header and the checksum.
fn saved_body(memory: [Standing]) -> List<u8> {
  bytes = saved(memory)
  copy bytes[28..bytes.size - 4]
}

// Saves a memory with one ladder, and loads it with the same one or another.
fn restarted(
  memory: [Standing],
  before: Ladder = usual_ladder(),
  after: Ladder = usual_ladder(),
) -> List<Standing> {
  var loaded = fresh(memory.size)
  usage_ratios.load(saved(memory, before), after, edit loaded)
  loaded
}

fn levels(memory: [Standing]) -> List<Size> { memory.map(standing => standing.level()) }

fn six_looked_at() -> List<Standing> {
  var memory = fresh(6)
  _ = look_once(six_users(), usual_ladder(), edit memory)
  memory
}

test "two users take a byte, an odd one takes a byte alone, and the rest takes 32" {
  (users, size) = each((0, 0), (1, 1), (2, 1), (5, 3), (6, 3), (10_000_000, 5_000_000))
  expect usage_ratios.saved_size(users) == size + 32
}

fn in_parts(bytes: [u8]) -> List<Text> {
  end = bytes.size - 4
  [(0, 4), (4, 12), (12, 28), (28, end), (end, end + 4)].map(((a, b)) => codec.hex(bytes[a..b]))
}

// The checksums here are from zlib.
test "the bytes are a mark, the number of users, the ladder, the standings and a checksum" {
  expect in_parts(saved(six_looked_at()))
    == ["55524d31", "0600000000000000", "673a343bffff00000000000000000000", "004266", "71f65d35"]
  expect in_parts(saved(fresh(0)))
    == ["55524d31", "0000000000000000", "673a343bffff00000000000000000000", "", "618fcdd0"]
}

test "the first user of a pair is in the low half, and an unused half is zero" {
  expect saved_body(six_looked_at()) == [0x00, 0x42, 0x66]
  expect saved_body(six_looked_at()[..5]) == [0x00, 0x42, 0x06]
  expect saved_body(fresh(0)).is_empty()
}

// Memories are on disk with these numbers, so they mustn't change.
test "each standing is saved as the number that README.md gives" {
  standings = List.filled_by(17, rung => with_rung(u8(rung)))
  expect standings.map(standing => "{written(standing)}={saved_body([standing])[0]}").join(" ")
    == "0=0 1b=1 1=2 2b=3 2=4 3b=5 3=6 4b=7 4=8 5b=9 5=10 6b=11 6=12 7b=13 7=14 8b=15 8=15"
}

fn save_into(users: Size, size: Size) {
  var bytes = List.filled(size, u8(0))
  usage_ratios.save(fresh(users), usual_ladder(), edit bytes)
}

test "saving panics unless the buffer is exactly the right size" {
  sim.allow_panics(1)
  (users, size) = each((6, 34), (6, 36), (5, 34), (0, 33), (1, 32), (6, 3), (0, 0))
  expect tasks.isolated(() => save_into(users, size)) fails tasks.StopReport { reason: :panic, .. }
}

test "after a restart, a look lists only those who moved" {
  var records = six_users(), memory = restarted(six_looked_at())
  expect levels(memory) == [0, 0, 1, 2, 3, 3]
  expect look_once(records, usual_ladder(), edit memory).is_empty()

  memory = restarted(six_looked_at())
  records[1] = Ratio.pack(950, 1000)
  records[4] = Ratio.pack(0, 1000)
  expect look_once(records, usual_ladder(), edit memory) == ["1: 0 to 2", "4: 3 to 0"]
}

test "a memory may be saved between the batches of a look" {
  var memory = fresh(6), found = [Move {}; 2]
  _ = usage_ratios.look(six_users(), usual_ladder(), edit memory, 0, edit found)
  expect described(found) == ["2: 0 to 1", "3: 0 to 2"]

  memory = restarted(memory)
  expect look_once(six_users(), usual_ladder(), edit memory) == ["4: 0 to 3", "5: 0 to 3"]
}

test "a memory of no users saves and loads" { expect restarted(fresh(0)).is_empty() }

test "the wrong number of bytes changes nothing, and the right number overwrites every entry" {
  var memory = six_looked_at()
  bytes = saved(fresh(6))
  for size in 0..bytes.size {
    expect usage_ratios.load(bytes[..size], usual_ladder(), edit memory) fails :too_few_bytes(35)
  }

  expect usage_ratios.load(concat([bytes, "!"]), usual_ladder(), edit memory) fails :too_many_bytes(
    35
  )
  expect usage_ratios.load_headerless([0, 0], edit memory) fails :too_few_bytes(3)
  expect usage_ratios.load_headerless([0, 0, 0, 0], edit memory) fails :too_many_bytes(3)
  expect memory == six_looked_at()

  usage_ratios.load(bytes, usual_ladder(), edit memory)
  expect memory == fresh(6)
  expect look_once(six_users(), usual_ladder(), edit memory)
    == ["2: 0 to 1", "3: 0 to 2", "4: 0 to 3", "5: 0 to 3"]
}

test "headerless bytes load only when they're asked for" {
  var memory = fresh(6)
  expect usage_ratios.load([0x00, 0x42, 0x66], usual_ladder(), edit memory) fails :too_few_bytes(35)
  usage_ratios.load_headerless([0x00, 0x42, 0x66], edit memory)
  expect memory.map(written) == ["0", "0", "1", "2", "3", "3"]
  expect usage_ratios.load_headerless(saved(fresh(6)), edit memory) fails :too_many_bytes(3)
}

test "a headerless last byte loads only if saving could have written it" {
  users: Size = each(5, 6)
  before = List.filled(users, with_rung(7))
  for last in 0..256 {
    var memory = copy before
    bytes = [0x21, 0x43, u8(last)]
    if users == 5 and last > 0x0f {
      expect usage_ratios.load_headerless(bytes, edit memory) fails :bad_last_byte
      expect memory == before
    } else {
      usage_ratios.load_headerless(bytes, edit memory)
      expect saved_body(memory) == bytes
    }
  }
}

// Why loading into a memory of this many users fails, if it does. It then has to change nothing.
fn refusal(bytes: [u8], users: Size) -> LoadError? {
  before = List.filled(users, with_rung(7))
  var memory = copy before
  usage_ratios.load(bytes, usual_ladder(), edit memory) catch LoadError(e) {
    expect memory == before
    return e
  }

  none
}

test "a throttled user's bytes load only if they're undamaged" {
  var memory = fresh(1)
  _ = look_once([Ratio.pack(1001, 1000)], usual_ladder(), edit memory)
  bytes = saved(memory)
  expect refusal(List.filled(bytes.size, u8(0)), 1) == :damaged
  expect refusal(List.filled(bytes.size, u8(255)), 1) == :damaged
  for at, byte in bytes {
    var damaged = copy bytes
    for other in 0..256 {
      damaged[at] = u8(other)
      expect refusal(damaged, 1) == if other == byte { none } else { :damaged }
    }
  }

  memory = restarted(memory)
  expect look_once([Ratio.pack(0, 1000)], usual_ladder(), edit memory) == ["0: 3 to 0"]
}

test "five users and six take as many bytes, but neither loads as the other" {
  five = saved(six_looked_at()[..5])
  expect refusal(five, 5) is none
  expect refusal(five, each(6, 0, 100)) == :wrong_user_count(5)
  expect refusal(saved(fresh(6)), 5) == :wrong_user_count(6)
}

test "a memory grows by loading it at its saved size, and then adding fresh entries" {
  var memory = fresh(5)
  _ = look_once(six_users()[..5], usual_ladder(), edit memory)
  expect refusal(saved(memory), 6) == :wrong_user_count(5)

  memory = restarted(memory)
  memory.push(Standing.fresh())
  expect look_once(six_users(), usual_ladder(), edit memory) == ["5: 0 to 3"]
}

test "damaged bytes of the wrong size are refused for their size" {
  var bytes = saved(six_looked_at()[..5])
  bytes[29] ^= 1
  expect refusal(bytes, each(5, 6)) == :damaged
  expect refusal(bytes, 4) == :too_many_bytes(34)
  expect refusal(bytes, 7) == :too_few_bytes(36)
}

// Changes a byte of five users' memory, and makes the checksum match.
fn forged(at: Size, byte: u8) -> List<u8> {
  var bytes = saved(fresh(5))
  bytes[at] = byte
  end = bytes.size - 4
  bytes.store_le32(end, crc.crc32(0, bytes[..end]))
  bytes
}

test "the right checksum doesn't excuse the wrong mark, size or last byte" {
  expect refusal(forged(3, '2'), 5) == :damaged
  expect refusal(forged(4, 7), 7) == :too_few_bytes(36)
  expect refusal(forged(4, 4), 4) == :too_many_bytes(34)
  expect refusal(forged(11, 0x80), 5) == :wrong_user_count(0x8000_0000_0000_0005)
  expect refusal(forged(30, 0x10), 5) == :bad_last_byte
}

fn message(error: LoadError) -> Text { "{error}" }

test message {
  :too_few_bytes(3)    => "there are too few bytes for this memory, which takes 3"
  :too_many_bytes(0)   => "there are too many bytes for this memory, which takes 0"
  :damaged             => "the bytes are damaged, or aren't a saved memory"
  :wrong_user_count(5) => "this memory has a different number of users from the 5 saved"
  :bad_last_byte       => "the last byte should hold one user, but its high four bits aren't zero"
}

fn with_half_added() -> Ladder {
  Ladder.new([:share(50, 100), :share(80, 100), :share(90, 100), :over_limit])
}

test "a throttled user who drops back is listed, though a new line gives them the same level" {
  var memory = fresh(1)
  _ = look_once([Ratio.pack(1001, 1000)], usual_ladder(), edit memory)

  memory = restarted(memory, usual_ladder(), with_half_added())
  expect look_once([Ratio.pack(950, 1000)], with_half_added(), edit memory) == ["0: 3b to 3"]
}

test "with another ladder, everyone above level 0 comes back borderline, and is listed" {
  var records = six_users(), memory = restarted(six_looked_at(), usual_ladder(), with_half_added())
  records[4] = Ratio.pack(950, 1000)
  expect memory.map(written) == ["0", "0", "1b", "2b", "3b", "3b"]
  expect look_once(records, with_half_added(), edit memory)
    == ["1: 0 to 1b", "2: 1b to 2", "3: 2b to 3", "4: 3b to 3", "5: 3b to 4"]
  expect look_once(records, with_half_added(), edit memory) == ["1: 1b to 1b"]
}

test "a saved level comes back even if the new ladder has none so high" {
  short = Ladder.new([:over_limit])
  var memory = restarted(six_looked_at(), usual_ladder(), short)
  expect memory.map(written) == ["0", "0", "1b", "2b", "3b", "3b"]
  expect look_once(six_users(), short, edit memory)
    == ["2: 1b to 0", "3: 2b to 0", "4: 3b to 1", "5: 3b to 1"]
  expect look_once(six_users(), short, edit memory).is_empty()
}

test "a move that's put back after a change of ladder is listed again" {
  var records = six_users(), memory = restarted(six_looked_at(), usual_ladder(), with_half_added())
  records[4] = Ratio.pack(950, 1000)
  var found = [Move {}; 8]
  _ = usage_ratios.look(records, with_half_added(), edit memory, 0, edit found)
  expect found[3].user == 4
  memory[4] = found[3].remembered

  expect look_once(records, with_half_added(), edit memory) == ["1: 1b to 1b", "4: 3b to 3"]
  expect look_once(records, with_half_added(), edit memory) == ["1: 1b to 1b"]
}

test "a header with the right checksum and an impossible ladder counts as another ladder" {
  var bytes = saved(six_looked_at()), memory = fresh(6)
  bytes[12..28].fill(0)
  bytes.store_le32(31, 0xb76d_256c)
  usage_ratios.load(bytes, usual_ladder(), edit memory)
  expect memory.map(written) == ["0", "0", "1b", "2b", "3b", "3b"]
  expect look_once(six_users(), usual_ladder(), edit memory)
    == ["2: 1b to 1", "3: 2b to 2", "4: 3b to 3", "5: 3b to 3"]
  expect saved(memory) == saved(six_looked_at())
}

test "ladders are the same if their standings are, however their lines are written" {
  same = Ladder.new([:share(4, 5), :share(each(90_000, 90_001), 100_000), :over_limit])
  var memory = restarted(six_looked_at(), usual_ladder(), same)
  expect memory.map(written) == ["0", "0", "1", "2", "3", "3"]
  expect look_once(six_users(), same, edit memory).is_empty()

  // This matches the same records, but makes one of them borderline.
  other = Ladder.new([:share(80, 100), :share(90, 100), :share(10_001, 10_000)])
  memory = restarted(six_looked_at(), usual_ladder(), other)
  expect look_once(six_users(), other, edit memory)
    == ["2: 1b to 1", "3: 2b to 2", "4: 3b to 3", "5: 3b to 3"]
}

test "a second restart before any look doesn't hide a change of ladder" {
  memory = restarted(six_looked_at(), usual_ladder(), with_half_added())
  expect restarted(memory, with_half_added(), each(with_half_added(), usual_ladder())) == memory
}

fn expect_model_restart(memory: [Standing], before: [Line], after: [Line]) {
  is_same = edge_records((before + after).map(model_threshold)).all(record => {
    model_standing(before, record) == model_standing(after, record)
  })

  expect restarted(memory, Ladder.new(before), Ladder.new(after)).map(written)
    == memory.map(standing => {
      level = standing.level()
      if level == 8 or (level > 0 and not is_same) { "{level}b" } else { written(standing) }
    })
}

test "loading agrees with the model, for ladders that differ in a line or not at all" (seed: u64) {
  var rng = random.new(seed)
  before = any_lines(edit rng)
  var after = if rng.chance(0.2) { any_lines(edit rng) } else { copy before }
  if after.size > 1 and rng.chance(0.5) { _ = after.remove(rng.below(after.size)) }

  memory = List.filled_by(rng.below(300), _ => with_rung(u8(rng.below(17))))
  expect_model_restart(memory, before, before)
  expect_model_restart(memory, before, after)
}

test "all nine levels come back, and only a user at level 8 is listed again, once" {
  ladder = Ladder.new(eight_lines())
  records = List.filled_by(9, user => Ratio.pack(u64(10 * user + 5), 100))
  var memory = fresh(9)
  _ = look_once(records, ladder, edit memory)
  expect saved_body(memory).size == 5

  memory = restarted(memory, ladder, ladder)
  expect levels(memory) == [0, 1, 2, 3, 4, 5, 6, 7, 8]
  expect look_once(records, ladder, edit memory) == ["8: 8b to 8"]
  expect look_once(records, ladder, edit memory).is_empty()
}

test "a borderline user who crosses their line during a restart is listed" {
  ladder = Ladder.new(eight_lines())
  line = each(1..=8)
  var memory = fresh(1)
  just_short = Ratio.pack(u64(line * 100_000 - 1), 1_000_000)
  expect look_once([just_short], ladder, edit memory) == ["0: 0 to {line}b"]

  memory = restarted(memory, ladder, ladder)
  expect look_once([Ratio.pack(u64(line * 10 + 5), 100)], ladder, edit memory)
    == ["0: {line}b to {line}"]
}
