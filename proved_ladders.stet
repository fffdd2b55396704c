// Rules about ladders and looks, in terms of a ladder's lines and a user's full-precision numbers.
// Like proved.stet, this file is only here for its proofs.
import ./ladders { Ladder, Line, is_ladder, is_made_of, lowest_bits }
import ./proved { has_reached }
import ./ratio { Ratio, Threshold }

// Whether a scan for this line lists the record.
spec fn matches(line: Line, record: Ratio) -> Bool {
  match line {
    :share(part, whole) => whole > 0 and Threshold.at_least(part, whole).matches(record)
    :over_limit => Threshold.over_limit().matches(record)
  }
}

spec fn packs_the_same(line: Line, record: Ratio) -> Bool {
  line is :share(part, whole) and record == Ratio.pack(part, whole)
}

spec fn is_reached(line: Line, usage: Int, limit: Int) -> Bool {
  match line {
    :share(part, whole) => has_reached(usage, limit, part, whole)
    :over_limit => usage > limit
  }
}

spec fn true_level(lines: [Line], usage: Int, limit: Int) -> Int {
  lines.count(line => is_reached(line, usage, limit))
}

pub proof fn what_a_standing_is(lines: [Line], ladder: Ladder, record: Ratio) {
  require is_ladder(lines), is_made_of(ladder, lines)

  spec standing = ladder.standing(record)
  claim standing.level() == lines.count(line => matches(line, record))
  claim standing.is_borderline() == any line in lines { packs_the_same(line, record) }

  lines_below_are_matched(lines, ladder, record)
  count_of_first(lines, standing.level(), line => matches(line, record))
}

// Packing hides a user's true level only if they're borderline, and then by one line at most.
pub proof fn level_is_true_unless_borderline(
  lines: [Line],
  ladder: Ladder,
  usage: u64,
  limit: u64,
) {
  require is_ladder(lines), is_made_of(ladder, lines)

  spec standing = ladder.standing(Ratio.pack(usage, limit))
  claim true_level(lines, usage, limit) == standing.level()
    or (standing.is_borderline() and true_level(lines, usage, limit) == standing.level() - 1)

  record = Ratio.pack(usage, limit)
  lines_below_are_matched(lines, ladder, record)
  prove every at in 0..lines.size {
    matches(lines[at], record)
      == (is_reached(lines[at], usage, limit) or packs_the_same(lines[at], record))
  } by {
    if lines[at] is :share(part, whole) { proved.who_a_share_matches(usage, limit, part, whole) }
  }

  is_short = standing.is_borderline() and not is_reached(lines[standing.level() - 1], usage, limit)
  count_of_first(lines, standing.level() - Int(is_short), line => is_reached(line, usage, limit))
}

proof fn lines_below_are_matched(lines: [Line], ladder: Ladder, record: Ratio) {
  require is_ladder(lines), is_made_of(ladder, lines)

  spec standing = ladder.standing(record)
  claim standing.level() <= lines.size
  claim every at in 0..lines.size { matches(lines[at], record) == (at < standing.level()) }
  claim every at in 0..lines.size {
    packs_the_same(lines[at], record) == (standing.is_borderline() and at == standing.level() - 1)
  }

  ladders.first_cuts_are_passed(ladder, record)
}

proof fn count_of_first(lines: [Line], count: Int, test: fn(Line) -> Bool) {
  require 0 <= count <= lines.size, every at in 0..lines.size { test(lines[at]) == (at < count) }

  claim lines.count(test) == count

  prove every end in 0..lines.size + 1 { lines[..end].count(test) == min(end, count) }
}
