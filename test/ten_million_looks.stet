// Looks at ten million users and counts them, with the compiled vector code. User n has used n
// modulo 1,000 of a limit of 1,000, so each answer is known without packing anything.
import usage_ratios { Ladder, LevelCount, Line, Move, Ratio, Standing }

const user_count = 10_000_000

fn all_moves(records: [Ratio], ladder: Ladder, edit memory: [Standing]) -> List<Move> {
  var moves = List<Move>(), found = [Move {}; 1024], from: Size = 0
  while from < records.size {
    batch = usage_ratios.look(records, ladder, edit memory, from, edit found)
    moves.extend(found[..batch.count])
    from = batch.next
  }

  moves
}

fn is_right(standing: Standing, usage: Int) -> Bool {
  standing.level() == Int(usage >= 800) + Int(usage >= 900)
    and standing.is_borderline() == (usage == 800 or usage == 900)
}

fn check(is_true: Bool, what: Str) {
  if not is_true { panic("wrong: {what}") }
}

fn check_moves(moves: [Move], count: Int, is_wanted: fn(Move) -> Bool) {
  check(moves.size == count, "how many users were listed")
  for at, move in moves {
    check(at == 0 or moves[at - 1].user < move.user, "the order of the users")
    check(is_wanted(move) and is_right(move.present, move.user % 1000), "an entry")
  }
}

// README.md warns that these users are listed by every look, unless the lines are just below them.
fn check_users_on_lines(records: [Ratio], on: [Line], below: [Line], is_on: fn(Size) -> Bool) {
  for (lines, again) in [(on, 2_000_000), (below, 0)] {
    ladder = Ladder.new(lines)
    var memory = List.filled(user_count, Standing.fresh())
    for count in [2_000_000, again] {
      moves = all_moves(records, ladder, edit memory)
      check(moves.size == count and moves.all(move => is_on(move.user)), "the users on a line")
    }
  }
}

fn check_small_limits_and_capped_usage() {
  check_users_on_lines(
    List.filled_by(user_count, user => Ratio.pack(u64(user % 10), 10)),
    [:share(80, 100), :share(90, 100), :over_limit],
    [:share(799, 1000), :share(899, 1000), :over_limit],
    user => user % 10 >= 8,
  )

  check_users_on_lines(
    List.filled_by(user_count, user => Ratio.pack(if user % 5 == 0 { 1000 } else { 500 }, 1000)),
    [:share(100, 100)],
    [:share(999, 1000)],
    user => user % 5 == 0,
  )
}

fn main() {
  ladder = Ladder.new([:share(80, 100), :share(90, 100), :over_limit])
  records = List.filled_by(user_count, user => Ratio.pack(u64(user % 1000), 1000))
  var memory = List.filled(user_count, Standing.fresh())

  check_moves(all_moves(records, ladder, edit memory), 2_000_000, move => {
    move.user % 1000 >= 800 and move.remembered == Standing.fresh()
  })

  check_moves(all_moves(records, ladder, edit memory), 20_000, move => {
    move.user % 1000 is 800 | 900 and move.remembered == move.present
  })

  for user, standing in memory { check(is_right(standing, user % 1000), "the memory") }

  counts = usage_ratios.count(records, ladder)
  check(counts[0] == LevelCount { users: 8_000_000, borderline: 0 }, "level 0's count")
  check(counts[1] == LevelCount { users: 1_000_000, borderline: 10_000 }, "level 1's count")
  check(counts[2] == LevelCount { users: 1_000_000, borderline: 10_000 }, "level 2's count")
  check(counts[3..].all(level => level == LevelCount { users: 0, borderline: 0 }), "a high count")

  check_small_limits_and_capped_usage()
}
