// Packs and scans ten million users, checks each list against full precision, and prints how long
// each part took. The times only mean something in an optimized build.
import random
import usage_ratios { Batch, Ratio, Threshold }

const user_count = 10_000_000

data Account { usage: u64, limit: u64 }

// Limits are of all sizes, and about 1% of the users are over theirs.
fn any_account(edit rng: random.Rng) -> Account {
  limit = rng.below(1 << rng.between(10, 62))
  Account { usage: u64(rng.below(limit + limit / 100 + 2)), limit: u64(limit) }
}

fn timed<T: Owned>(name: Str, work: fn() -> T) -> T {
  start = Clock.monotonic()
  answer = work()
  Console.print("{name}: {Clock.monotonic() - start}")
  answer
}

fn all_batches(room: Size, scan_from: fn(Size, edit [Size]) -> Batch) -> List<Size> {
  var users = List<Size>(), found = List<Size>.filled(room, 0), from: Size = 0
  while from < user_count {
    batch = scan_from(from, edit found)
    users.extend(found[..batch.count])
    from = batch.next
  }

  users
}

// Checks that each scan lists just the records that match, and that no wanted user is missing.
// Returns how many of those users weren't wanted.
fn check(
  accounts: [Account],
  records: [Ratio],
  threshold: Threshold,
  is_wanted: fn(Account) -> Bool,
) -> Int {
  exact = timed("  full precision", () => {
    var users = List<Size>()
    for user, account in accounts {
      if is_wanted(account) { users.push(user) }
    }

    users
  })

  var matching = List<Size>()
  for user, record in records {
    if threshold.matches(record) { matching.push(user) }
  }

  // The first room is too small to go by chunks, and the last holds many stages.
  for room in [63, 1024, 100_000] {
    paired = timed("  scan_pairs, room {room}", () => all_batches(room, (from, edit found) => {
      usage_ratios.scan_pairs(records, threshold, from, edit found)
    }))

    listed = timed("  scan, room {room}", () => all_batches(room, (from, edit found) => {
      usage_ratios.scan(records, threshold, from, edit found)
    }))

    if paired != matching { panic("scan_pairs listed the wrong users") }
    if listed != matching { panic("scan listed the wrong users") }
  }

  Console.print("  {matching.size} users listed, and {exact.size} wanted")
  if matching.filter(user => is_wanted(accounts[user])) != exact { panic("a user was missed") }
  matching.size - exact.size
}

fn main() {
  var rng = random.new(1)
  accounts = List.filled_by(user_count, _ => any_account(edit rng))
  records = timed("pack", () => accounts.map(account => Ratio.pack(account.usage, account.limit)))

  Console.print("over the limit")
  extra = check(accounts, records, Threshold.over_limit(), it => it.usage > it.limit)
  if extra != 0 { panic("a user was listed who isn't over") }

  // At 50%, most groups are too crowded for the scan's quick path.
  for percent in [u64(90), 50] {
    Console.print("at {percent}% or more")
    _ = check(accounts, records, Threshold.at_least(percent, 100), account => {
      account.usage > 0 and i128(account.usage) * 100 >= i128(account.limit) * percent
    })
  }
}
