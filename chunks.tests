import random

import ./samples { expect_same_scans }

fn over_where(size: Size, is_over: fn(Size) -> Bool) -> List<Ratio> {
  (over, under) = (Ratio.pack(1001, 1000), Ratio.pack(1, 1))
  List.filled_by(size, user => if is_over(user) { over } else { under })
}

test "a group may have any number of matches, at either end" {
  matches = each(0..=group_size)
  leading = over_where(chunk_size + 5, user => user % group_size < matches)
  expect_same_scans(leading, Threshold.over_limit(), 0, 2000)
  expect_same_scans(leading.reversed(), Threshold.over_limit(), 5, 2000)
}

test "the buffer may fill up at the end of a group, a chunk or the stage" {
  stride = each(1, 4, 16)
  records = over_where(stage_size * stride + 2 * chunk_size, user => user % stride == 0)
  for edge in [least_room, 256, stage_size] {
    for room in edge - 1..=edge + 2 { expect_same_scans(records, Threshold.over_limit(), 0, room) }
  }
}

test "a lone match is found on either side of the end of a chunk or a span" {
  edge = each(1, chunk_size, span_size, span_size + chunk_size)
  for lone in [edge - 1, edge] {
    records = over_where(span_size + chunk_size + 1, user => user == lone)
    expect_same_scans(records, Threshold.over_limit(), 0, least_room)
  }
}

test "a batch that's full, or nearly, looks past a long gap for its next user" {
  early = each(least_room - 1, least_room, least_room + 1)
  last = span_size + chunk_size
  records = over_where(last + chunk_size, user => user < early or user == last)
  expect_same_scans(records, Threshold.over_limit(), 0, least_room)
}

// Stretches in which few or many match, of records next to the threshold or at the range's ends.
fn any_records(edit rng: random.Rng, threshold: Threshold) -> List<Ratio> {
  lowest = Int(threshold.lowest.bits())
  highs = [lowest, min(lowest + 1, 0x7c00), 0x7c00]
  lows = [0, max(lowest - 1, 0), max(lowest - 1, 0)]

  var records = List<Ratio>()
  for _ in 0..rng.between(1, 4) {
    share = [0.0, 0.001, 0.01, 0.1, 0.25, 0.5, 1.0][rng.below(7)]
    for _ in 0..rng.below(if rng.chance(0.05) { 2 * span_size } else { 3 * chunk_size }) {
      choices = if rng.chance(share) { highs } else { lows }
      records.push(ratio.with_bits(u16(choices[rng.below(3)])))
    }
  }

  records
}

test "long scans agree with the single scan, from any start and with any room" (seed: u64) {
  var rng = random.new(seed)
  steps = [0, 1, (1 << 24) + 1, 1 << 60, rng.below(1 << rng.between(1, 40))][rng.below(5)]
  threshold = Threshold.at_least(u64(steps), 1 << 24)
  records = any_records(edit rng, threshold)
  from = rng.below(records.size / 4 + 1)
  expect_same_scans(records, threshold, from, rng.between(1, 1 << rng.between(6, 12)))
}
