// A small metering service. Each round, it looks for the users who have moved on its ladder, and
// reads the full-precision numbers of just those.
import usage_ratios { Ladder, Line, Move, Ratio, Standing }

// `level` is the one that the user was last told about.
data Customer { name: Text, usage: u64, limit: u64, level: Size = 0 }

const lines: List<Line> = [:share(80, 100), :share(90, 100), :over_limit]
const alerts: List<Text> = ["all clear", "warned at 80%", "warned at 90%", "throttled"]

// A borderline user may be just short of their level's share.
fn true_level(customer: Customer, standing: Standing) -> Size {
  level = standing.level()
  if standing.is_borderline() and lines[level - 1] is :share(part, whole) {
    if i128(customer.usage) * whole < i128(customer.limit) * part { return level - 1 }
  }

  level
}

fn raise_alerts(
  title: Str,
  edit customers: [Customer],
  records: [Ratio],
  ladder: Ladder,
  edit memory: [Standing],
) {
  Console.print("{title}:")
  var found = [Move {}; 256], from: Size = 0
  while from < records.size {
    batch = usage_ratios.look(records, ladder, edit memory, from, edit found)
    for move in found[..batch.count] {
      edit customer = customers[move.user]

      // Every look lists a borderline user, whether or not they've crossed the line.
      level = true_level(customer, move.present)
      if level == customer.level { continue }
      customer.level = level
      Console.print(
        "  {customer.name} has used {customer.usage} of {customer.limit}: {alerts[level]}"
      )
    }

    from = batch.next
  }
}

fn main() {
  var customers: List<Customer> = [
    Customer { name: "Ann", usage: 120, limit: 1000 },
    Customer { name: "Bo", usage: 1_000_000_000_001, limit: 1_000_000_000_000 },
    Customer { name: "Cy", usage: 950, limit: 1000 },
    Customer { name: "Di", usage: 1, limit: 0 },
    Customer { name: "Ed", usage: 0, limit: 0 },
    Customer { name: "Flo", usage: 89_999, limit: 100_000 },
  ]

  ladder = Ladder.new(lines)
  var records = customers.map(customer => Ratio.pack(customer.usage, customer.limit))
  var memory = List.filled(records.size, Standing.fresh())
  raise_alerts("The first round", edit customers, records, ladder, edit memory)
  raise_alerts("With nothing changed", edit customers, records, ladder, edit memory)

  // A record has to be packed again whenever its usage or its limit changes.
  customers[0].limit = 100
  customers[1].usage = 0
  customers[5].usage = 90_000
  for user in [0, 1, 5] {
    records[user] = Ratio.pack(customers[user].usage, customers[user].limit)
  }

  raise_alerts("After three changes", edit customers, records, ladder, edit memory)

  Console.print("Users at each level:")
  counts = usage_ratios.count(records, ladder)
  for level, alert in alerts {
    Console.print("  {alert}: {counts[level].users} ({counts[level].borderline} borderline)")
  }
}
