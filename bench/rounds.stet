// Times a metering service's rounds on ten million users. It prints a checksum of the lists, which
// any two builds have to agree on, and logs the times.
import random
import usage_ratios { Batch, Ratio, Threshold }

import /harness/harness { Account, Stopwatch, check, each_batch, user_count, usual_room }

const changes_per_round = 200_000
const round_count = 300

data Change { user: Size, account: Account }

// Limits go from thousands to trillions, and a few are zero. A fifth of the users have no usage, 1%
// are over their limit, and 10% are at 90% of it or more.
fn typical_account(edit rng: random.Rng) -> Account {
  if rng.below(10_000) == 0 { return Account { usage: u64(rng.below(2)), limit: 0 } }

  limit = rng.between(1000, 9999) * Int(10).pow(rng.below(10))
  usage = match rng.below(100) {
    0 => rng.between(limit + 1, limit * 2)
    1..=9 => rng.between(limit * 9 / 10, limit)
    10..=29 => 0
    else => rng.between(1, limit * 9 / 10 - 1)
  }

  Account { usage: u64(usage), limit: u64(limit) }
}

// Goes through a scan's batches, and returns the sum of the users whom it lists.
fn sum_of_listed(scan_from: fn(Size, edit [Size]) -> Batch) -> u64 {
  var sum: u64 = 0, found: [Size; usual_room] = [0; usual_room]
  each_batch(user_count, edit found, scan_from, listed => {
    for user in listed { sum = sum +% u64(user) }
  })

  sum
}

fn main() {
  var rng = random.new(1), checksum: u64 = 0
  var packing = Stopwatch {}, repacking = Stopwatch {}
  var scanning = [Stopwatch {}; 2], pairing = [Stopwatch {}; 2]

  var accounts = List.filled_by(user_count, _ => typical_account(edit rng))
  var records = packing.time(() => accounts.map(it => Ratio.pack(it.usage, it.limit)))

  for _ in 0..round_count {
    changes = List.filled_by(changes_per_round, _ => {
      Change { user: rng.below(user_count), account: typical_account(edit rng) }
    })

    for change in changes { accounts[change.user] = change.account }
    repacking.time(() => {
      for change in changes {
        records[change.user] = Ratio.pack(change.account.usage, change.account.limit)
      }
    })

    for i, threshold in [Threshold.over_limit(), Threshold.at_least(90, 100)] {
      sum = scanning[i].time(() => sum_of_listed((from, edit found) => {
        usage_ratios.scan(records, threshold, from, edit found)
      }))

      paired_sum = pairing[i].time(() => sum_of_listed((from, edit found) => {
        usage_ratios.scan_pairs(records, threshold, from, edit found)
      }))

      check(paired_sum == sum, "the users whom scan_pairs listed")
      checksum = checksum *% 31 +% sum
    }
  }

  Console.print("checksum {checksum}")

  var rounds = repacking.total
  for watch in scanning[..] + pairing { rounds += watch.total }
  Log.line("pack everyone: {packing.total}")
  Log.line("a round: {rounds / round_count}")
  Log.line("  repack: {repacking.total / round_count}")
  for i, name in ["over", "near"] {
    (scan, pairs) = (scanning[i].total / round_count, pairing[i].total / round_count)
    Log.line("  {name}: scan {scan}, scan_pairs {pairs}")
  }
}
