// Packs and scans ten million users, checks each list against full precision, and logs how long
// each part took.
import random
import usage_ratios { Batch, Ratio, Threshold }

import /harness/harness { Account, check, each_batch, log_best, user_count }

// Limits are of all sizes, and about 1% of the users are over theirs.
fn any_account(edit rng: random.Rng) -> Account {
  limit = rng.below(1 << rng.between(10, 62))
  Account { usage: u64(rng.below(limit + limit / 100 + 2)), limit: u64(limit) }
}

fn all_listed(room: Size, scan_from: fn(Size, edit [Size]) -> Batch) -> List<Size> {
  var users = List<Size>(), found = List<Size>.filled(room, 0)
  each_batch(user_count, edit found, scan_from, listed => users.extend(listed))
  users
}

// Checks that each scan lists just the records that match, and that no wanted user is missing.
// Returns how many of those users weren't wanted.
fn check_scans(
  accounts: [Account],
  records: [Ratio],
  threshold: Threshold,
  is_wanted: fn(Account) -> Bool,
) -> Int {
  exact = log_best("  full precision", 1, () => {
    var users = List<Size>()
    for user, account in accounts {
      if is_wanted(account) { users.push(user) }
    }

    users
  })

  var matching = List<Size>()
  for user, record in records {
    if threshold.matches(record) { matching.push(user) }
  }

  // The first room is too small to go by chunks, and the last holds many stages.
  for room in [63, 1024, 100_000] {
    paired = log_best("  scan_pairs, room {room}", 1, () => all_listed(room, (from, edit found) => {
      usage_ratios.scan_pairs(records, threshold, from, edit found)
    }))

    listed = log_best("  scan, room {room}", 1, () => all_listed(room, (from, edit found) => {
      usage_ratios.scan(records, threshold, from, edit found)
    }))

    check(paired == matching, "the users whom scan_pairs listed")
    check(listed == matching, "the users whom scan listed")
  }

  Log.line("  {matching.size} users listed, and {exact.size} wanted")
  check(
    matching.filter(user => is_wanted(accounts[user])) == exact,
    "the wanted users among those listed",
  )
  matching.size - exact.size
}

fn main() {
  var rng = random.new(1)
  accounts = List.filled_by(user_count, _ => any_account(edit rng))
  records =
    log_best("pack", 1, () => accounts.map(account => Ratio.pack(account.usage, account.limit)))

  Log.line("over the limit")
  extra = check_scans(accounts, records, Threshold.over_limit(), it => it.usage > it.limit)
  check(extra == 0, "the number of listed users who aren't over")

  // At 50%, most groups are too crowded for the scan's quick path.
  for percent in [u64(90), 50] {
    Log.line("at {percent}% or more")
    _ = check_scans(accounts, records, Threshold.at_least(percent, 100), account => {
      account.usage > 0 and i128(account.usage) * 100 >= i128(account.limit) * percent
    })
  }
}
