import random

import ./ladders { Line }
import ./samples {
  any_lines, edge_records, model_standing, model_threshold, packed, six_users, usual_ladder,
}
import ./usage_ratios

test "a count has the users at each level, and how many of them are borderline" {
  counts = usage_ratios.count(six_users() + packed([(89_999, 100_000), (80, 100)]), usual_ladder())
  expect counts.map(level => level.users) == [2, 2, 2, 2, 0, 0, 0, 0, 0]
  expect counts.map(level => level.borderline) == [0, 1, 1, 0, 0, 0, 0, 0, 0]
}

test "with no users, every count is zero" {
  expect usage_ratios.count([], usual_ladder()) == [LevelCount { users: 0, borderline: 0 }; 9]
}

test "a level may have more users than 16 bits can count" {
  counts = usage_ratios.count(List.filled(70_000, Ratio.pack(9, 10)), usual_ladder())
  expect counts[2] == LevelCount { users: 70_000, borderline: 70_000 }
  expect counts.sum(level => level.users) == 70_000
}

fn expect_model_counts(records: [Ratio], lines: [Line]) {
  standings = records.map(record => model_standing(lines, record))
  for level, counted in usage_ratios.count(records, Ladder.new(lines)) {
    (sure, unsure) = ("{level}", "{level}b")
    expect counted.borderline == standings.count(standing => standing == unsure)
    expect counted.users == counted.borderline + standings.count(standing => standing == sure)
  }
}

test "counts agree with the model, on either side of a tile's end" (seed: u64) {
  var rng = random.new(seed)
  lines = any_lines(edit rng)
  edges = edge_records(lines.map(model_threshold))
  size = [rng.below(100), tile_size + rng.between(-1, 1), rng.below(3 * tile_size)][rng.below(3)]
  expect_model_counts(List.filled_by(size, _ => edges[rng.below(edges.size)]), lines)
}
