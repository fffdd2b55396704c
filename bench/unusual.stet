// Times the scans away from their usual load: on tiny lists, with tiny buffers, and where nobody or
// everybody matches. It logs the best time of several to read four million records.
import random
import usage_ratios { Batch, Ratio, Threshold }

import /harness/harness { Stopwatch, each_batch }

data Case { users: Size, over_per_mille: Int, room: Size }

const records_per_run = 4_000_000

fn time_case(case: Case, scan_from: fn(Size, edit [Size]) -> Batch) -> Duration {
  var found = List<Size>.filled(case.room, 0), watch = Stopwatch {}, listed = 0
  repeats = records_per_run / case.users
  for _ in 0..7 {
    watch.time(() => {
      for _ in 0..repeats {
        each_batch(case.users, edit found, scan_from, users => { listed += users.size })
      }
    })
  }

  Console.print("{listed} listed")
  watch.best
}

fn main() {
  var rng = random.new(1)
  cases = [
    (3, 300, 1024),
    (40, 100, 1024),
    (100, 100, 1024),
    (300, 100, 1024),
    (3000, 100, 1024),
    (1_000_000, 0, 1024),
    (1_000_000, 1, 1024),
    (1_000_000, 10, 1024),
    (1_000_000, 30, 1024),
    (1_000_000, 100, 1024),
    (1_000_000, 500, 1024),
    (1_000_000, 1000, 1024),
    (1_000_000, 10, 1),
    (1_000_000, 100, 1),
    (1_000_000, 1000, 1),
    (1_000_000, 10, 16),
    (1_000_000, 100, 16),
    (1_000_000, 100, 256),
    (1_000_000, 1000, 100),
  ]

  for (users, over_per_mille, room) in cases {
    case = Case { users, over_per_mille, room }
    records = List.filled_by(users, _ => Ratio.pack(u64(rng.below(1000) + over_per_mille), 999))
    scan = time_case(case, (from, edit found) => {
      usage_ratios.scan(records, Threshold.over_limit(), from, edit found)
    })

    pairs = time_case(case, (from, edit found) => {
      usage_ratios.scan_pairs(records, Threshold.over_limit(), from, edit found)
    })

    Log.line("{case}: scan {scan}, scan_pairs {pairs}")
  }
}
