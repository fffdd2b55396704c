// Times looks and counts on ten million users, beside a scan that lists nobody. It logs the best
// time of several.
import random
import usage_ratios { Ladder, Line, Ratio, Threshold }

import /harness/harness {
  check, fresh_memory, log_best, look_at_everyone, repeating_records, usual_lines, usual_room,
}

fn time_ladder(records: [Ratio], lines: [Line]) {
  ladder = Ladder.new(lines)
  var memory = fresh_memory()
  first = log_best("  first look", 1, () => look_at_everyone(records, ladder, edit memory))
  second = log_best("  second look", 30, () => look_at_everyone(records, ladder, edit memory))
  counts = log_best("  count", 30, () => usage_ratios.count(records, ladder))
  Log.line("  {first} users listed, then {second}, and {counts.sum(level => level.users)} counted")
}

fn main() {
  var records = repeating_records(1000, 1000)
  var found: [Size; usual_room] = [0; usual_room]
  batch = log_best("a scan that lists nobody", 30, () => {
    usage_ratios.scan(records, Threshold.over_limit(), 0, edit found)
  })

  check(batch.count == 0, "how many users the scan listed")

  Log.line("three lines")
  time_ladder(records, usual_lines)
  Log.line("eight lines")
  time_ladder(records, List.filled_by(8, line => Line.share(u64(line) + 1, 10)))

  var rng = random.new(1)
  rng.shuffle(edit records)
  Log.line("three lines, with the users shuffled")
  time_ladder(records, usual_lines)
}
