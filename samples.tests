// The samples, models and checks that several files of tests share.
import random

import ./ladders { Ladder, Line, Standing }
import ./looks { Move }
import ./ratio { Ratio, Threshold }
import ./scans
import ./usage_ratios { look }

pub fn percent_lines(parts: [u64]) -> List<Line> { parts.map(part => Line.share(part, 100)) }

pub fn usual_ladder() -> Ladder { Ladder.new([:share(80, 100), :share(90, 100), :over_limit]) }

pub fn eight_lines() -> List<Line> { percent_lines([10, 20, 30, 40, 50, 60, 70, 80]) }

pub fn packed(accounts: [(u64, u64)]) -> List<Ratio> {
  accounts.map(((usage, limit)) => Ratio.pack(usage, limit))
}

pub fn percent_records(usages: [u64]) -> List<Ratio> {
  packed(usages.map(usage => (usage, u64(100))))
}

pub fn six_users() -> List<Ratio> {
  packed([(0, 0), (500, 1000), (850, 1000), (1000, 1000), (1001, 1000), (1, 0)])
}

// A standing is written as its level, with "b" if it's borderline.
pub fn written(standing: Standing) -> Text {
  "{standing.level()}{if standing.is_borderline() { "b" } else { "" }}"
}

pub fn fresh(users: Size) -> List<Standing> { List.filled(users, Standing.fresh()) }

pub fn described(moves: [Move]) -> List<Text> {
  moves.map(move => "{move.user}: {written(move.remembered)} to {written(move.present)}")
}

// Looks at everyone, in one batch with room for eight.
pub fn look_once(records: [Ratio], ladder: Ladder, edit memory: [Standing]) -> List<Text> {
  var found = [Move {}; 8]
  batch = look(records, ladder, edit memory, 0, edit found)
  expect batch.next == records.size
  described(found[..batch.count])
}

// Works a standing out from the scans' thresholds, and not from a Ladder.
pub fn model_standing(lines: [Line], record: Ratio) -> Text {
  level = lines.count(line => model_threshold(line).matches(record))
  is_borderline =
    lines.any(line => line is :share(part, whole) and record == Ratio.pack(part, whole))
  "{level}{if is_borderline { "b" } else { "" }}"
}

pub fn model_threshold(line: Line) -> Threshold {
  if line is :share(part, whole) { Threshold.at_least(part, whole) } else { Threshold.over_limit() }
}

// The lines of a ladder of any size. They're often next to each other, or at the range's ends.
pub fn any_lines(edit rng: random.Rng) -> List<Line> {
  choices: List<Line> = [
    :share(1, 1 << 30),
    :share(2, 1 << 24),
    :share(1, 3),
    :share(80, 100),
    :share(90, 100),
    :share(2047, 2048),
    :share(1, 1),
    if rng.chance(0.7) { :over_limit } else { :share(10_001, 10_000) },
    :share(1026, 1024),
    :share(3, 2),
    :share(65_504, 1),
    :share(100_000, 1),
  ]

  var lines = choices
  size = rng.between(1, 8)
  while lines.size > size { _ = lines.remove(rng.below(lines.size)) }
  lines
}

// The records at each threshold and next to it, and at the range's ends, where a carry would show.
pub fn edge_records(thresholds: [Threshold]) -> List<Ratio> {
  var edges: List<Int> = [0, 0x7c00]
  for threshold in thresholds {
    lowest = Int(threshold.lowest.bits())
    edges.extend([max(lowest - 1, 0), lowest, min(lowest + 1, 0x7c00)])
  }

  edges.map(bits => ratio.with_bits(u16(bits)))
}

// Takes one batch with every scan, and compares each with the single scan's. The buffers start the
// same, so this also shows that no junk is left after the last user.
pub fn expect_same_scans(records: [Ratio], threshold: Threshold, from: Size, room: Size) {
  blanks = List<Size>.filled_by(room, k => 1_000_000 + k)
  var single = copy blanks
  batch = scans.scan_singly(records, threshold, from, edit single)

  var found = List.filled(4, blanks)
  expect usage_ratios.scan(records, threshold, from, edit found[0]) == batch
  expect usage_ratios.scan_pairs(records, threshold, from, edit found[1]) == batch
  expect scans.finish_in_blocks(records, threshold, from, edit found[2]) == batch
  expect scans.finish_in_pairs(records, threshold, from, edit found[3]) == batch
  for users in found { expect users == single }
}
