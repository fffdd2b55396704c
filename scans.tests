import ./samples { edge_records, expect_same_scans }

test "the two records of a pair don't affect each other" {
  threshold = Threshold.at_least(each(0, 1, 1 << 24, 65_504 << 24, 1 << 60), 1 << 24)
  edges = edge_records([threshold])
  for first in edges {
    for second in edges { expect_same_scans([first, second], threshold, 0, 2) }
  }
}

test "the scans agree from any start and with any room" (picks: [u8], start: u8, room: u8) {
  threshold = Threshold.over_limit()
  edges = edge_records([threshold])
  records = picks.map(pick => edges[Int(pick) % edges.size])
  expect_same_scans(records, threshold, Int(start) % (records.size + 1), Int(room) + 1)
}

test "one match is found at any place in a block, or in what's left after the blocks" {
  size: Size = each(1, 63, 64, 65, 128, 131)
  for user in 0..size {
    var records = List.filled(size, Ratio.pack(1, 1)), found: [Size; 1] = [999]
    records[user] = Ratio.pack(1, 0)
    expect finish_in_blocks(records, Threshold.over_limit(), 0, edit found)
      == Batch { count: 1, next: size }
    expect found == [user]
  }
}

test "the scans agree wherever the buffer fills up" {
  records = List.filled_by(131, user => Ratio.pack(u64(user % 5), 1))
  from: Size = each(0, 1, 67)
  for room in 1..=131 {
    expect_same_scans(records, Threshold.at_least(1, 1), from, room)
  }
}
