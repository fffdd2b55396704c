// Times looks and counts on ten million users, beside a scan that lists nobody. It logs the best
// time of several.
import random
import usage_ratios { Ladder, Line, Move, Ratio, Standing, Threshold }

const user_count = 10_000_000

// `work` returns how many users it listed or counted.
fn log_best(name: Str, runs: Int, work: fn() -> Int) {
  var best = 1h, users = 0
  for _ in 0..runs {
    start = Clock.monotonic()
    users = work()
    best = min(best, Clock.monotonic() - start)
  }

  Log.line("{name}: {best} ({users} users)")
}

fn look_at_everyone(records: [Ratio], ladder: Ladder, edit memory: [Standing]) -> Int {
  var found = [Move {}; 1024], from: Size = 0, listed = 0
  while from < records.size {
    batch = usage_ratios.look(records, ladder, edit memory, from, edit found)
    listed += batch.count
    from = batch.next
  }

  listed
}

fn time_ladder(records: [Ratio], lines: [Line]) {
  ladder = Ladder.new(lines)
  var memory = List.filled(records.size, Standing.fresh())
  log_best("  first look", 1, () => look_at_everyone(records, ladder, edit memory))
  log_best("  second look", 30, () => look_at_everyone(records, ladder, edit memory))
  log_best("  count", 30, () => usage_ratios.count(records, ladder).sum(level => level.users))
}

fn main() {
  var records = List.filled_by(user_count, user => Ratio.pack(u64(user % 1000), 1000))
  var found: [Size; 1024] = [0; 1024]
  log_best("a scan that lists nobody", 30, () => {
    usage_ratios.scan(records, Threshold.over_limit(), 0, edit found).count
  })

  usual: List<Line> = [:share(80, 100), :share(90, 100), :over_limit]
  Log.line("three lines")
  time_ladder(records, usual)
  Log.line("eight lines")
  time_ladder(records, List.filled_by(8, line => Line.share(u64(line) + 1, 10)))

  var rng = random.new(1)
  rng.shuffle(edit records)
  Log.line("three lines, with the users shuffled")
  time_ladder(records, usual)
}
