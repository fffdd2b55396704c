// Rules about ladders and looks, in terms of a ladder's lines and a user's full-precision numbers.

part of proved

// Whether a scan for this line lists the record.
spec fn matches(line: Line, record: Ratio) -> Bool {
  match line {
    :share(part, whole) => whole > 0 and Threshold.at_least(part, whole).matches(record)
    :over_limit => Threshold.over_limit().matches(record)
  }
}

spec fn packs_the_same(line: Line, record: Ratio) -> Bool {
  line is :share(part, whole) and record == Ratio.pack(part, whole)
}

spec fn is_reached(line: Line, usage: Int, limit: Int) -> Bool {
  match line {
    :share(part, whole) => has_reached(usage, limit, part, whole)
    :over_limit => usage > limit
  }
}

spec fn true_level(lines: [Line], usage: Int, limit: Int) -> Int {
  lines.count(line => is_reached(line, usage, limit))
}

spec fn is_among(moves: [Move], user: Int) -> Bool {
  any move in moves { move.user == user }
}

// Whether an entry can be that of a user who had this true level when a look last passed them.
spec fn stands_for(entry: Standing, level: Int) -> Bool {
  entry.is_borderline() or entry.level() == level
}

// Rule 6: no crossing is missed. `last_levels` has each user's true level when a look last passed
// them. Each batch leaves the memory as the next one requires it, whatever its ladder and accounts
// are then, so this covers any series of batches that starts from fresh entries.
pub fn no_crossing_is_missed(
  accounts: [Account],
  lines: [Line],
  last_levels: [Int],
  edit memory: [Standing],
  from: Size,
  edit found: [Move],
) -> Batch {
  require from <= accounts.size, found.size > 0
  require memory.size == accounts.size, last_levels.size == accounts.size
  proved require is_ladder(lines)
  proved require every user, entry in memory { stands_for(entry, last_levels[user]) }

  claim succeeds and (result.next == accounts.size or result.next > from)
  claim if succeeds {
    every user, account in accounts {
      level = true_level(lines, account.usage, account.limit)
      if from <= user < result.next {
        stands_for(memory[user], level)
          and (level == last_levels[user] or is_among(found[..result.count], user))
      } else {
        stands_for(memory[user], last_levels[user])
      }
    }
  }

  ladder = Ladder.new(lines)
  records = accounts.map(account => Ratio.pack(account.usage, account.limit))
  prove every user, account in accounts {
    stands_for(ladder.standing(records[user]), true_level(lines, account.usage, account.limit))
  } by {
    level_is_true_unless_borderline(lines, ladder, account.usage, account.limit)
  }

  what_a_look_does(records, ladder, edit memory, from, edit found)
}

// Rule 6: a fresh entry counts as true level 0.
pub proof fn a_fresh_entry_is_level_zero() {
  claim Standing.fresh().level() == 0 and not Standing.fresh().is_borderline()
  claim stands_for(Standing.fresh(), 0)
}

// Rule 7: the caller fails to act on some of a batch's moves, and puts those back. A memory is all
// that a look keeps, so it's as if this one hadn't passed those users.
pub fn put_back(
  records: [Ratio],
  ladder: Ladder,
  has_failed: [Bool],
  edit memory: [Standing],
  from: Size,
  edit found: [Move],
) -> Batch {
  require from <= records.size, found.size > 0
  require memory.size == records.size, has_failed.size == records.size

  claim every user, record in records {
    memory[user]
      == if from <= user < result.next and not has_failed[user] {
        ladder.standing(record)
      } else {
        (old memory)[user]
      }
  }

  batch = what_a_look_does(records, ladder, edit memory, from, edit found)
  spec looked = copy memory
  for at, move in found[..batch.count] {
    invariant every user in 0..records.size {
      memory[user]
        == if has_failed[user] and is_among(found[..at], user) {
          (old memory)[user]
        } else {
          looked[user]
        }
    }

    if has_failed[move.user] { memory[move.user] = move.remembered }
  }

  batch
}

// The rest are README.md's further promises about ladders and looks.

pub proof fn what_a_standing_is(lines: [Line], ladder: Ladder, record: Ratio) {
  require is_ladder(lines), is_made_of(ladder, lines)

  spec standing = ladder.standing(record)
  claim standing.level() == lines.count(line => matches(line, record))
  claim standing.is_borderline() == any line in lines { packs_the_same(line, record) }

  lines_below_are_matched(lines, ladder, record)
  count_of_first(lines, standing.level(), line => matches(line, record))
}

// Packing hides a user's true level only if they're borderline, and then by one line at most.
pub proof fn level_is_true_unless_borderline(
  lines: [Line],
  ladder: Ladder,
  usage: u64,
  limit: u64,
) {
  require is_ladder(lines), is_made_of(ladder, lines)

  spec standing = ladder.standing(Ratio.pack(usage, limit))
  claim true_level(lines, usage, limit) == standing.level()
    or (standing.is_borderline() and true_level(lines, usage, limit) == standing.level() - 1)

  record = Ratio.pack(usage, limit)
  lines_below_are_matched(lines, ladder, record)
  prove every at in 0..lines.size {
    matches(lines[at], record)
      == (is_reached(lines[at], usage, limit) or packs_the_same(lines[at], record))
  } by {
    if lines[at] is :share(part, whole) { who_a_share_matches(usage, limit, part, whole) }
  }

  is_short = standing.is_borderline() and not is_reached(lines[standing.level() - 1], usage, limit)
  count_of_first(lines, standing.level() - Int(is_short), line => is_reached(line, usage, limit))
}

// What `is_look` means to a caller, who only has the public calls.
pub fn what_a_look_does(
  records: [Ratio],
  ladder: Ladder,
  edit memory: [Standing],
  from: Size,
  edit found: [Move],
) -> Batch {
  require from <= records.size, found.size > 0, memory.size == records.size

  claim every user, record in records {
    is_among(found[..result.count], user)
      == (from <= user < result.next
        and (ladder.standing(record) != (old memory)[user]
          or ladder.standing(record).is_borderline()))
  }

  claim every user, record in records {
    memory[user]
      == if is_among(found[..result.count], user) {
        ladder.standing(record)
      } else {
        (old memory)[user]
      }
  }

  claim every move in found[..result.count] {
    move.remembered == (old memory)[move.user]
      and move.present == ladder.standing(records[move.user])
  }

  claim every at in 1..result.count { found[at - 1].user < found[at].user }

  // So going through the batches comes to an end.
  claim result.next == records.size or result.next > from

  spec before = copy memory
  batch = usage_ratios.look(records, ladder, edit memory, from, edit found)
  proof who_is_listed(records, ladder, before, from, batch.next, found[..batch.count])
  batch
}
