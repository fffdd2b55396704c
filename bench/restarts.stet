// Times saving and loading a memory of ten million users. It logs the best time of 30.
import usage_ratios { Ladder, Ratio, Standing }

const user_count = 10_000_000

fn main() {
  ladder = Ladder.new([:share(80, 100), :share(90, 100), :over_limit])
  memory = List.filled_by(user_count, user => ladder.standing(Ratio.pack(u64(user % 1000), 1000)))
  var bytes = List.filled(usage_ratios.saved_size(user_count), u8(0))
  var loaded = List.filled(user_count, Standing.fresh())
  var best_save = 1h, best_load = 1h, best_change = 1h
  for _ in 0..30 {
    start = Clock.monotonic()
    usage_ratios.save(memory, ladder, edit bytes)
    saved_at = Clock.monotonic()
    usage_ratios.load(bytes, ladder, edit loaded)
    best_load = min(best_load, Clock.monotonic() - saved_at)
    best_save = min(best_save, saved_at - start)
  }

  if loaded != memory { panic("the memory didn't come back") }

  other = Ladder.new([:over_limit])
  for _ in 0..30 {
    start = Clock.monotonic()
    usage_ratios.load(bytes, other, edit loaded)
    best_change = min(best_change, Clock.monotonic() - start)
  }

  Log.line("saving: {best_save}, loading: {best_load}, with another ladder: {best_change}")
}
