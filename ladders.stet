// Ladders of lines, and where a record stands on one.

must not panic

part proofs/ladders

import ./blocks { block_size }
import ./ratio { Ratio, Threshold }

pub const max_lines = 8

// A share is part / whole of the limit, as in `:share(80, 100)`.
pub type Line = share(u64, u64) | over_limit

// Why a ladder was refused. A number is the position of the line at fault, counting from zero.
pub type LadderError =
  | no_lines
  | too_many_lines
  | zero_share(Size)
  | zero_whole(Size)
  | not_rising(Size)

pub LadderError is Shown {
  fn text(self) -> LogLine {
    match self {
      :no_lines => "a ladder needs at least one line"
      :too_many_lines => "a ladder can't have more than {max_lines} lines"
      :zero_share(at) => "line {at + 1} of the ladder is a share of zero"
      :zero_whole(at) => "line {at + 1} of the ladder divides by zero"
      :not_rising(at) => "line {at + 1} of the ladder isn't above line {at}, once both are packed"
    }
  }
}

// How many lines a record matches, and whether it packs the same as a share. The standings go
// 0, 1 borderline, 1, 2 borderline, 2 and so on, and `rung` numbers them in that order, from zero.
pub type Standing { internal readonly rung: Rung }
pub type Rung = u8 where it <= 2 * max_lines

Standing is Equal

// Level 0, and not borderline.
pub fn Standing.fresh() -> Standing { Standing { rung: 0 } }

pub fn Standing.level(self) -> Size { (Int(@rung) + 1) / 2 }

// Whether only full precision can say if the user has reached this level, or just the one below.
pub fn Standing.is_borderline(self) -> Bool { @rung % 2 == 1 }

// Returns the borderline standing of the same level. Level 0 has none, and is left as it is.
pub inline fn made_borderline(standing: Standing) -> Standing {
  claim result.level() == standing.level() and result.is_borderline() == (standing.level() > 0)

  // A level's rungs are an odd one, which is borderline, and the even one above it. This takes both
  // to the odd one, in arithmetic that a vector can do on bytes.
  with_rung(if standing.rung == 0 { 0 } else { (standing.rung - 1) | 1 })
}

// Each line has two cuts. A record that's past the first matches the line, and one that's past the
// second has surely reached it. So the number of cuts that a record is past is its standing's rung.
pub type Ladder { pub readonly size: Size, internal readonly cuts: [i16; 2 * max_lines] }
  where 1 <= size <= max_lines
  claim every cut in 1..2 * @size { @cuts[cut - 1] <= @cuts[cut] }
  claim every at in 0..@size { are_cuts_of_a_line(@cuts[2 * at], @cuts[2 * at + 1]) }

// Makes a ladder of one to eight lines, lowest first.
pub fn Ladder.new(lines: [Line]) -> Ladder fails LadderError {
  claim succeeds == is_ladder(lines)
  claim if succeeds { is_made_of(result, lines) }

  if lines.is_empty() { fail :no_lines }
  if lines.size > max_lines { fail :too_many_lines }

  var cuts = [i16(0); 2 * max_lines]
  for at, line in lines {
    invariant every done in 0..at { is_sound(lines, done) and has_line(cuts, done, lines[done]) }

    if line is :share(_, 0) { fail :zero_whole(at) }
    if line is :share(0, _) { fail :zero_share(at) }

    below = i16(threshold_of(line).lowest.bits()) - 1
    if at > 0 and below <= cuts[2 * at - 2] { fail :not_rising(at) }
    cuts[2 * at] = below
    cuts[2 * at + 1] = if line is :over_limit { below } else { below + 1 }
  }

  Ladder { size: lines.size, cuts }
}

pub fn Ladder.standing(self, record: Ratio) -> Standing {
  claim result.rung == rung_of(self, record)

  var rung: u8 = 0
  for cut in 0..2 * @size { rung += u8(Int(is_past(record, @cuts[cut]))) }
  Standing { rung }
}

// Returns the bits of the record that a line's share packs as, or none if it's `:over_limit`. That
// record is the one between the line's cuts, which are equal only for `:over_limit`, since nobody
// is borderline on it.
pub fn share_bits(ladder: Ladder, at: Size) -> u16? {
  require at < ladder.size

  (first, second) = (ladder.cuts[2 * at], ladder.cuts[2 * at + 1])
  if first == second { none } else { u16(second) }
}

// Returns the rungs of the block of users that starts at `at`, as far as there are any. A loop that
// made Standings of them wouldn't be vectorized.
pub inline fn block_rungs(records: [Ratio], ladder: Ladder, at: Size) -> [Rung; block_size] {
  claim every k in 0..block_size {
    result[k] == if at + k < records.size { rung_of(ladder, records[at + k]) } else { 0 }
  }

  var rungs: [Rung; block_size] = [0; block_size]
  if at + block_size > records.size {
    for k in 0..records.size - at { rungs[k] = ladder.standing(records[at + k]).rung }
    return rungs
  }

  // A vector's comparison gives -1 for true.
  block = records[at..at + block_size]
  var wide = [i16(0); block_size]
  for cut in 0..2 * ladder.size {
    invariant every k in 0..block_size { wide[k] == cuts_passed(ladder, block[k], cut) }

    for k in 0..block_size {
      wide[k] -= if is_past(block[k], ladder.cuts[cut]) { -1 } else { 0 }
    }
  }

  for k in 0..block_size { rungs[k] = u8(wide[k]) }
  rungs
}

pub inline fn with_rung(rung: u8) -> Standing {
  proved require rung <= 2 * max_lines

  Standing { rung }
}

// AVX2 does this in one instruction, but has none for unsigned numbers or for `>=`.
pub inline fn is_past(record: Ratio, cut: i16) -> Bool { i16(record.bits()) > cut }

pub fn threshold_of(line: Line) -> Threshold {
  require line is not :share(_, 0)

  match line {
    :share(part, whole) => Threshold.at_least(part, whole)
    :over_limit => Threshold.over_limit()
  }
}

// The rules for a ladder's lines.
pub spec fn is_ladder(lines: [Line]) -> Bool {
  1 <= lines.size <= 8 and every at in 0..lines.size { is_sound(lines, at) }
}

spec fn is_sound(lines: [Line], at: Int) -> Bool {
  require 0 <= at < lines.size

  lines[at] is not :share(0, _)
    and lines[at] is not :share(_, 0)
    and (at == 0 or lowest_bits(lines[at - 1]) < lowest_bits(lines[at]))
}

// The bits of the lowest record that a line matches in a scan.
pub spec fn lowest_bits(line: Line) -> Int {
  match line {
    :share(part, whole) => Ratio.pack(part, whole).bits()
    :over_limit => Threshold.over_limit().lowest.bits()
  }
}

pub spec fn is_made_of(ladder: Ladder, lines: [Line]) -> Bool {
  ladder.size == lines.size and every at in 0..lines.size { has_line(ladder.cuts, at, lines[at]) }
}

spec fn has_line(cuts: [i16; 2 * max_lines], at: Int, line: Line) -> Bool {
  0 <= at < max_lines
    and cuts[2 * at] == lowest_bits(line) - 1
    and cuts[2 * at + 1] == lowest_bits(line) - Int(line is :over_limit)
}

// A share has one record between its cuts. Only `:over_limit` has none, and both of its cuts are
// 1.0.
spec fn are_cuts_of_a_line(first: Int, second: Int) -> Bool {
  (0 <= first < 0x7c00 and second == first + 1) or (first == 0x3c00 and second == first)
}

pub spec fn rung_of(ladder: Ladder, record: Ratio) -> Int {
  cuts_passed(ladder, record, 2 * ladder.size)
}

// How many of the ladder's first `count` cuts the record is past.
spec fn cuts_passed(ladder: Ladder, record: Ratio, count: Int) -> Int {
  require 0 <= count <= 2 * max_lines
  decreases count

  claim 0 <= result <= count

  if count == 0 { return 0 }
  cuts_passed(ladder, record, count - 1) + Int(is_past(record, ladder.cuts[count - 1]))
}
