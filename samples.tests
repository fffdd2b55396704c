// What the tests of ladders, looks, counts and saving share.
import random

import ./ladders { Ladder, Line, Standing }
import ./looks { Move }
import ./ratio { Ratio, Threshold }
import ./usage_ratios { look }

pub fn percents(parts: [u64]) -> List<Line> { parts.map(part => Line.share(part, 100)) }

pub fn usual_ladder() -> Ladder { Ladder.new([:share(80, 100), :share(90, 100), :over_limit]) }

pub fn packed(accounts: [(u64, u64)]) -> List<Ratio> {
  accounts.map(((usage, limit)) => Ratio.pack(usage, limit))
}

pub fn six_users() -> List<Ratio> {
  packed([(0, 0), (500, 1000), (850, 1000), (1000, 1000), (1001, 1000), (1, 0)])
}

// A standing is written as its level, with "b" if it's borderline.
pub fn written(standing: Standing) -> Text {
  "{standing.level()}{if standing.is_borderline() { "b" } else { "" }}"
}

pub fn fresh(users: Size) -> List<Standing> { List.filled(users, Standing.fresh()) }

pub fn described(moves: [Move]) -> List<Text> {
  moves.map(move => "{move.user}: {written(move.remembered)} to {written(move.present)}")
}

// Looks at everyone, in one batch with room for eight.
pub fn look_once(records: [Ratio], ladder: Ladder, edit memory: [Standing]) -> List<Text> {
  var found = [Move {}; 8]
  batch = look(records, ladder, edit memory, 0, edit found)
  expect batch.next == records.size
  described(found[..batch.count])
}

// Works a standing out from the scans' thresholds, and not from a Ladder.
pub fn model_standing(lines: [Line], record: Ratio) -> Text {
  level = lines.count(line => model_threshold(line).matches(record))
  is_borderline =
    lines.any(line => line is :share(part, whole) and record == Ratio.pack(part, whole))
  "{level}{if is_borderline { "b" } else { "" }}"
}

fn model_threshold(line: Line) -> Threshold {
  if line is :share(part, whole) { Threshold.at_least(part, whole) } else { Threshold.over_limit() }
}

// The lines of a ladder of any size. They're often next to each other, or at the range's ends.
pub fn any_lines(edit rng: random.Rng) -> List<Line> {
  choices: List<Line> = [
    :share(1, 1 << 30),
    :share(2, 1 << 24),
    :share(1, 3),
    :share(80, 100),
    :share(90, 100),
    :share(2047, 2048),
    :share(1, 1),
    if rng.chance(0.7) { :over_limit } else { :share(10_001, 10_000) },
    :share(1026, 1024),
    :share(3, 2),
    :share(65_504, 1),
    :share(100_000, 1),
  ]

  var lines = choices
  size = rng.between(1, 8)
  while lines.size > size { _ = lines.remove(rng.below(lines.size)) }
  lines
}

// The records at each line and next to it, and at the ends of the range.
pub fn edge_records(lines: [Line]) -> List<Ratio> {
  var edges: List<Int> = [0, 0x7c00]
  for line in lines {
    lowest = Int(model_threshold(line).lowest.bits())
    edges.extend([lowest - 1, lowest, min(lowest + 1, 0x7c00)])
  }

  edges.map(bits => ratio.with_bits(u16(bits)))
}
