// Packs and scans ten million users, checks each list against full precision, and prints how long
// each part took. The times only mean something in an optimized build.
import random
import usage_ratios { Batch, Ratio, Threshold }

const user_count = 10_000_000

data Account { usage: u64, limit: u64 }

// Limits are of all sizes, and about 1% of the users are over theirs.
fn any_account(edit rng: random.Rng) -> Account {
  limit = rng.below(1 << rng.between(10, 62))
  Account { usage: u64(rng.below(limit + limit / 100 + 2)), limit: u64(limit) }
}

fn timed<T: Owned>(name: Str, work: fn() -> T) -> T {
  start = Clock.monotonic()
  answer = work()
  Console.print("{name}: {Clock.monotonic() - start}")
  answer
}

fn all_batches(scan_from: fn(Size, edit [Size]) -> Batch) -> List<Size> {
  var users = List<Size>(), found: [Size; 1024] = [0; 1024], from: Size = 0
  while from < user_count {
    batch = scan_from(from, edit found)
    users.extend(found[..batch.count])
    from = batch.next
  }

  users
}

// Checks that the scans agree, and that their users who are wanted are all the wanted users.
fn check(
  accounts: [Account],
  records: [Ratio],
  threshold: Threshold,
  is_wanted: fn(Account) -> Bool,
) {
  exact = timed("  full precision", () => {
    var users = List<Size>()
    for user, account in accounts {
      if is_wanted(account) { users.push(user) }
    }

    users
  })

  paired = timed("  scan_pairs", () => all_batches((from, edit found) => {
    usage_ratios.scan_pairs(records, threshold, from, edit found)
  }))

  listed = timed("  scan", () => all_batches((from, edit found) => {
    usage_ratios.scan(records, threshold, from, edit found)
  }))

  Console.print("  {listed.size} users listed, and {exact.size} wanted")
  if paired != listed { panic("the scans disagree") }
  if listed.filter(user => is_wanted(accounts[user])) != exact { panic("a user was missed") }
}

fn main() {
  var rng = random.new(1)
  accounts = List.filled_by(user_count, _ => any_account(edit rng))
  records = timed("pack", () => accounts.map(account => Ratio.pack(account.usage, account.limit)))

  Console.print("over the limit")
  check(accounts, records, Threshold.over_limit(), account => account.usage > account.limit)

  Console.print("at 90% or more")
  check(accounts, records, Threshold.at_least(90, 100), account => {
    account.usage > 0 and i128(account.usage) * 100 >= i128(account.limit) * 90
  })
}
