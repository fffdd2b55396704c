// Checks looks and counts on ten million users, with the compiled vector code. First it checks
// every move, standing and count, where the answers are known without packing anything. Then it
// checks README.md's numbers for users who sit on a line, and for lines just below them.
import usage_ratios { Ladder, LevelCount, Line, Move, Ratio, Standing }

import /harness/harness {
  check, fresh_memory, look_at_everyone, repeating_records, user_count, usual_lines,
}

fn all_moves(records: [Ratio], ladder: Ladder, edit memory: [Standing]) -> List<Move> {
  var moves = List<Move>()
  _ = look_at_everyone(records, ladder, edit memory, listed => moves.extend(listed))
  moves
}

fn is_right(standing: Standing, usage: Int) -> Bool {
  standing.level() == Int(usage >= 800) + Int(usage >= 900)
    and standing.is_borderline() == (usage == 800 or usage == 900)
}

fn check_moves(moves: [Move], count: Int, is_wanted: fn(Move) -> Bool) {
  check(moves.size == count, "how many users were listed")
  for at, move in moves {
    check(at == 0 or moves[at - 1].user < move.user, "the order of the users")
    check(is_wanted(move) and is_right(move.present, move.user % 1000), "an entry")
  }
}

// User n has used n modulo 1,000 of a limit of 1,000.
fn check_known_answers() {
  ladder = Ladder.new(usual_lines)
  records = repeating_records(1000, 1000)
  var memory = fresh_memory()

  check_moves(all_moves(records, ladder, edit memory), 2_000_000, move => {
    move.user % 1000 >= 800 and move.remembered == Standing.fresh()
  })

  check_moves(all_moves(records, ladder, edit memory), 20_000, move => {
    move.user % 1000 is 800 | 900 and move.remembered == move.present
  })

  for user, standing in memory { check(is_right(standing, user % 1000), "the memory") }

  counts = usage_ratios.count(records, ladder)
  check(counts[0] == LevelCount { users: 8_000_000, borderline: 0 }, "level 0's count")
  check(counts[1] == LevelCount { users: 1_000_000, borderline: 10_000 }, "level 1's count")
  check(counts[2] == LevelCount { users: 1_000_000, borderline: 10_000 }, "level 2's count")
  check(counts[3..].all(level => level == LevelCount { users: 0, borderline: 0 }), "a high count")
}

// These users are listed by every look, unless the lines are just below them.
fn check_users_on_lines(records: [Ratio], on: [Line], below: [Line], is_on: fn(Size) -> Bool) {
  for (lines, again) in [(on, 2_000_000), (below, 0)] {
    ladder = Ladder.new(lines)
    var memory = fresh_memory()
    for count in [2_000_000, again] {
      moves = all_moves(records, ladder, edit memory)
      check(moves.size == count and moves.all(move => is_on(move.user)), "the users on a line")
    }
  }
}

fn check_small_limits_and_capped_usage() {
  check_users_on_lines(
    repeating_records(10, 10),
    usual_lines,
    [:share(799, 1000), :share(899, 1000), :over_limit],
    user => user % 10 >= 8,
  )

  check_users_on_lines(
    List.filled_by(user_count, user => Ratio.pack(if user % 5 == 0 { 1000 } else { 500 }, 1000)),
    [:share(100, 100)],
    [:share(999, 1000)],
    user => user % 5 == 0,
  )
}

fn main() {
  check_known_answers()
  check_small_limits_and_capped_usage()
}
