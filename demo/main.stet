// A small metering service. It scans the packed records, and then reads the full-precision accounts
// of just the users who were listed.
import usage_ratios { Ratio, Threshold }

data Account { name: Text, usage: u64, limit: u64 }

fn report(title: Str, accounts: [Account], records: [Ratio], threshold: Threshold) {
  Console.print("{title}:")
  var found: [Size; 256] = [0; 256], from: Size = 0
  while from < records.size {
    batch = usage_ratios.scan(records, threshold, from, edit found)
    for user in found[..batch.count] {
      account = accounts[user]
      Console.print("  {account.name} has used {account.usage} of {account.limit}")
    }

    from = batch.next
  }
}

fn main() {
  var accounts: List<Account> = [
    Account { name: "Ann", usage: 120, limit: 1000 },
    Account { name: "Bo", usage: 1_000_000_000_001, limit: 1_000_000_000_000 },
    Account { name: "Cy", usage: 950, limit: 1000 },
    Account { name: "Di", usage: 1, limit: 0 },
    Account { name: "Ed", usage: 0, limit: 0 },
  ]

  var records = accounts.map(account => Ratio.pack(account.usage, account.limit))
  report("Over the limit", accounts, records, Threshold.over_limit())
  report("At 90% or more", accounts, records, Threshold.at_least(90, 100))

  // A record has to be packed again whenever its usage or its limit changes.
  accounts[0].limit = 100
  records[0] = Ratio.pack(accounts[0].usage, accounts[0].limit)
  report("Over, after Ann's limit was lowered", accounts, records, Threshold.over_limit())
}
