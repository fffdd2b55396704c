import sim
import tasks

import ./samples { packed, percent_records, six_users }

fn listed(records: [Ratio], threshold: Threshold, room: Size) -> List<Size> {
  var users = List<Size>(), found = List<Size>.filled(room, 0), from: Size = 0
  while from < records.size {
    var paired = copy found
    batch = scan(records, threshold, from, edit found)
    expect scan_pairs(records, threshold, from, edit paired) == batch and paired == found
    users.extend(found[..batch.count])
    from = batch.next
  }

  users
}

test "a scan lists the users who are over or near, in order, whatever room it has" {
  records = percent_records([101, 0, 100, 89, 90, 5000, 101])
  room: Size = each(1, 2, 3, 100)
  expect listed(records, Threshold.over_limit(), room) == [0, 5, 6]
  expect listed(records, Threshold.at_least(90, 100), room) == [0, 2, 4, 5, 6]
}

test "a scan with no records left finds nobody" {
  var found: [Size; 1] = [7]
  everyone = Threshold.at_least(0, 1)
  expect scan([], everyone, 0, edit found) == Batch { count: 0, next: 0 }
  expect scan(percent_records([200]), everyone, 1, edit found) == Batch { count: 0, next: 1 }
  expect found == [7]
}

test "a full buffer stops the scan at the first user who doesn't fit" {
  records = percent_records([200, 0, 200, 0, 200, 0])
  var found: [Size; 2] = [0, 0]
  expect scan(records, Threshold.over_limit(), 0, edit found) == Batch { count: 2, next: 4 }
  expect found == [0, 2]
  expect scan(records, Threshold.over_limit(), 4, edit found) == Batch { count: 1, next: 6 }
  expect found == [4, 2]  // The 2 is left from the first batch.
}

test "a scan for 100% and a count both take in a user who packs the same as it" {
  records = six_users() + packed([(99_999, 100_000), (999, 1000)])
  full = Threshold.at_least(100, 100)
  var found: [Size; 3] = [0; 3], paired = copy found
  expect scan(records, full, 0, edit found) == Batch { count: 3, next: 6 }
  expect scan_pairs(records, full, 0, edit paired) == Batch { count: 3, next: 6 }
  expect found == [3, 4, 5] and paired == found
  expect scan(records, full, 6, edit found) == Batch { count: 1, next: 8 }
  expect scan_pairs(records, full, 6, edit paired) == Batch { count: 1, next: 8 }
  expect found[0] == 6 and paired == found

  counted = count(records, Ladder.new([:share(100, 100), :over_limit]))
  expect counted.map(level => level.users) == [4, 2, 2, 0, 0, 0, 0, 0, 0]
  expect counted.map(level => level.borderline) == [0, 2, 0, 0, 0, 0, 0, 0, 0]
}

test "repacking a user changes what the next scan lists" {
  var records = percent_records([10, 200, 30])
  records[0] = Ratio.pack(10, 9)
  records[1] = Ratio.pack(200, 500)
  expect listed(records, Threshold.over_limit(), 8) == [0]
}

test "a scan for over lists just whom full precision would" (accounts: [(u64, u64)], room: u8) {
  var over = List<Size>()
  for user, (usage, limit) in accounts {
    if usage > limit { over.push(user) }
  }

  expect listed(packed(accounts), Threshold.over_limit(), Int(room) + 1) == over
}

// A field that's added to Ratio would leave every answer right, and make every scan slower.
test "a record takes two bytes" {
  var records = List<Ratio>()
  bytes = sim.bytes_allocated(() => { records = List.filled(65_536, Ratio.pack(1, 2)) })
  expect bytes == 2 * records.size
}

type Scan = singly | in_pairs

fn scan_users(which: Scan, users: Size, from: Size, room: Size) -> Batch {
  records = List.filled(users, Ratio.pack(2, 1))
  var found = List<Size>.filled(room, 0)
  match which {
    :singly => scan(records, Threshold.over_limit(), from, edit found)
    :in_pairs => scan_pairs(records, Threshold.over_limit(), from, edit found)
  }
}

// A long list with a roomy buffer goes by chunks, and the others don't.
test "a caller's mistake panics in either scan, and isn't taken for an empty list" {
  sim.allow_panics(3)
  which = each(Scan.all)
  users: Size = each(0, 1, 3000)
  expect tasks.isolated(() => scan_users(which, users, 0, 0)) fails tasks.StopReport {
    reason: :panic,
    ..,
  }

  expect tasks.isolated(() => scan_users(which, users, users + 1, 1)) fails tasks.StopReport {
    reason: :panic,
    ..,
  }

  expect tasks.isolated(() => scan_users(which, users, users + 1, 100)) fails tasks.StopReport {
    reason: :panic,
    ..,
  }
}

test "either scan may start at the very end, with room for one user" {
  users: Size = each(0, 1, 3000)
  expect scan_users(each(Scan.all), users, users, 1) == Batch { count: 0, next: users }
}

fn share(part: u64, whole: u64) -> Threshold { Threshold.at_least(part, whole) }

test "a share of a zero whole panics" {
  sim.allow_panics(1)
  part: u64 = each(0, 1)
  expect tasks.isolated(() => share(part, 0)) fails tasks.StopReport { reason: :panic, .. }
}
