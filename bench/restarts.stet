// Times saving and loading a memory of ten million users. It logs the best time of 30.
import usage_ratios { Ladder }

import /harness/harness {
  Stopwatch, check, fresh_memory, repeating_records, user_count, usual_lines,
}

fn main() {
  ladder = Ladder.new(usual_lines)
  memory = repeating_records(1000, 1000).map(record => ladder.standing(record))
  var bytes = List.filled(usage_ratios.saved_size(user_count), u8(0)), loaded = fresh_memory()
  var saving = Stopwatch {}, loading = Stopwatch {}, changing = Stopwatch {}
  for _ in 0..30 {
    saving.time(() => usage_ratios.save(memory, ladder, edit bytes))
    loading.time(() => usage_ratios.load(bytes, ladder, edit loaded))
  }

  check(loaded == memory, "the loaded memory")

  other = Ladder.new([:over_limit])
  for _ in 0..30 {
    changing.time(() => usage_ratios.load(bytes, other, edit loaded))
  }

  Log.line("saving: {saving.best}, loading: {loading.best}, with another ladder: {changing.best}")
}
