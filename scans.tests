// Records next to the threshold, and at the ends of the range, where a carry would show.
fn edge_records(threshold: Threshold) -> List<Ratio> {
  lowest = Int(threshold.lowest.bits())
  [0, lowest - 1, lowest, lowest + 1, 0x7c00]
    .filter(bits => 0 <= bits <= 0x7c00)
    .map(bits => ratio.with_bits(u16(bits)))
}

fn expect_same_scans(records: [Ratio], threshold: Threshold, from: Size, room: Size) {
  var single = List<Size>.filled(room, 999), paired = List<Size>.filled(room, 999)
  batch = scan_singly(records, threshold, from, edit single)
  expect scan_pairs(records, threshold, from, edit paired) == batch
  expect paired == single
}

test "the two records of a pair don't affect each other" {
  threshold = Threshold.at_least(each(0, 1, 1 << 24, 65_504 << 24, 1 << 60), 1 << 24)
  edges = edge_records(threshold)
  for first in edges {
    for second in edges { expect_same_scans([first, second], threshold, 0, 2) }
  }
}

test "the scans agree from any start and with any room" (picks: [u8], start: u8, room: u8) {
  threshold = Threshold.over_limit()
  edges = edge_records(threshold)
  records = picks.map(pick => edges[Int(pick) % edges.size])
  expect_same_scans(records, threshold, Int(start) % (records.size + 1), Int(room) + 1)
}
