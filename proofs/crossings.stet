// Lemmas for proved_ladders.stet's rules.

part of proved

proof fn lines_below_are_matched(lines: [Line], ladder: Ladder, record: Ratio) {
  require is_ladder(lines), is_made_of(ladder, lines)

  spec standing = ladder.standing(record)
  claim standing.level() <= lines.size
  claim every at in 0..lines.size { matches(lines[at], record) == (at < standing.level()) }
  claim every at in 0..lines.size {
    packs_the_same(lines[at], record) == (standing.is_borderline() and at == standing.level() - 1)
  }

  ladders.first_cuts_are_passed(ladder, record)
}

proof fn count_of_first(lines: [Line], count: Int, test: fn(Line) -> Bool) {
  require 0 <= count <= lines.size, every at in 0..lines.size { test(lines[at]) == (at < count) }

  claim lines.count(test) == count
}

proof fn who_is_listed(
  records: [Ratio],
  ladder: Ladder,
  memory: [Standing],
  from: Int,
  to: Int,
  moves: [Move],
) {
  require 0 <= from <= to <= records.size,
    looks.are_due_moves(records, ladder, memory, from, to, moves)

  claim every user in 0..records.size {
    is_among(moves, user) == (from <= user < to and looks.is_due(records, ladder, memory, user))
  }

  claim every at in 1..moves.size { moves[at - 1].user < moves[at].user }

  users = moves.map(move => Int(move.user))
  prove every user in 0..records.size { is_among(moves, user) == users.has(user) }
  prove every user in 0..records.size {
    users.has(user) == (from <= user < to and looks.is_due(records, ladder, memory, user))
  }

  prove every at in 1..users.size { users[at - 1] < users[at] }
}
