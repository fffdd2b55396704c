// Times a metering service's rounds on ten million users. It prints a checksum of the lists, which
// any two builds have to agree on, and logs the times.
import random
import usage_ratios { Batch, Ratio, Threshold }

const user_count = 10_000_000
const changes_per_round = 200_000
const round_count = 300

data Account { usage: u64, limit: u64 }
data Change { user: Size, account: Account }

// Limits go from thousands to trillions, and a few are zero. A fifth of the users have no usage, 1%
// are over their limit, and 10% are at 90% of it or more.
fn any_account(edit rng: random.Rng) -> Account {
  if rng.below(10_000) == 0 { return Account { usage: u64(rng.below(2)), limit: 0 } }

  limit = rng.between(1000, 9999) * Int(10).pow(rng.below(10))
  usage = match rng.below(100) {
    0 => rng.between(limit + 1, limit * 2)
    1..=9 => rng.between(limit * 9 / 10, limit)
    10..=29 => 0
    else => rng.between(1, limit * 9 / 10 - 1)
  }

  Account { usage: u64(usage), limit: u64(limit) }
}

fn timed<T: Owned>(edit total: Duration, work: fn() -> T) -> T {
  start = Clock.monotonic()
  answer = work()
  total += Clock.monotonic() - start
  answer
}

// Goes through a scan's batches, and returns the sum of the users whom it lists.
fn sum_of_listed(scan_from: fn(Size, edit [Size]) -> Batch) -> u64 {
  var sum: u64 = 0, found: [Size; 1024] = [0; 1024], from: Size = 0
  while from < user_count {
    batch = scan_from(from, edit found)
    for user in found[..batch.count] { sum = sum +% u64(user) }
    from = batch.next
  }

  sum
}

fn main() {
  var rng = random.new(1), checksum: u64 = 0
  var packing = 0s, repacking = 0s, scanning = [0s, 0s], pairing = [0s, 0s]

  var accounts = List.filled_by(user_count, _ => any_account(edit rng))
  var records = timed(edit packing, () => accounts.map(it => Ratio.pack(it.usage, it.limit)))

  for _ in 0..round_count {
    changes = List.filled_by(changes_per_round, _ => {
      Change { user: rng.below(user_count), account: any_account(edit rng) }
    })

    for change in changes { accounts[change.user] = change.account }
    timed(edit repacking, () => {
      for change in changes {
        records[change.user] = Ratio.pack(change.account.usage, change.account.limit)
      }
    })

    for i, threshold in [Threshold.over_limit(), Threshold.at_least(90, 100)] {
      sum = timed(edit scanning[i], () => sum_of_listed((from, edit found) => {
        usage_ratios.scan(records, threshold, from, edit found)
      }))

      paired_sum = timed(edit pairing[i], () => sum_of_listed((from, edit found) => {
        usage_ratios.scan_pairs(records, threshold, from, edit found)
      }))

      if paired_sum != sum { panic("the scans disagree") }
      checksum = checksum *% 31 +% sum
    }
  }

  Console.print("checksum {checksum}")

  rounds = repacking + scanning[0] + scanning[1] + pairing[0] + pairing[1]
  Log.line("pack everyone: {packing}")
  Log.line("a round: {rounds / round_count}")
  Log.line("  repack: {repacking / round_count}")
  for i, name in ["over", "near"] {
    Log.line("  {name}: scan {scanning[i] / round_count}, scan_pairs {pairing[i] / round_count}")
  }
}
