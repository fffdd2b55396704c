// Saves and loads a memory of ten million users, with the compiled vector code. User n has used n
// modulo 10 of a limit of 7.
import usage_ratios { Ladder, Standing }

import /harness/harness {
  check, fresh_memory, look_at_everyone, repeating_records, user_count, usual_lines,
}

// Ten users' standings are 0, 0, 0, 0, 0, 0, 1, 2, 3 and 3.
const ten_users_saved: List<u8> = [0x00, 0x00, 0x00, 0x42, 0x66]

fn is_damaged(bytes: [u8], ladder: Ladder, edit memory: [Standing]) -> Bool {
  usage_ratios.load(bytes, ladder, edit memory) catch :damaged { return true }
  false
}

fn main() {
  ladder = Ladder.new(usual_lines)
  records = repeating_records(10, 7)
  var memory = fresh_memory()
  check(look_at_everyone(records, ladder, edit memory) == 4_000_000, "the first look")

  var bytes = List.filled(usage_ratios.saved_size(user_count), u8(0xff))
  usage_ratios.save(memory, ladder, edit bytes)
  check(bytes.size == 5_000_032, "the number of bytes")
  for at, byte in bytes[28..5_000_028] { check(byte == ten_users_saved[at % 5], "a saved byte") }

  var damaged = copy bytes, loaded = fresh_memory()
  damaged[2_500_000..2_504_096].fill(0)
  check(is_damaged(damaged, ladder, edit loaded), "the load of damaged bytes")
  check(loaded.all(standing => standing == Standing.fresh()), "the memory after a failed load")

  usage_ratios.load(bytes, ladder, edit loaded)
  check(loaded == memory, "the loaded memory")
  check(look_at_everyone(records, ladder, edit loaded) == 0, "the look after the restart")

  other = Ladder.new([:share(50, 100), :share(80, 100), :share(90, 100), :over_limit])
  usage_ratios.load(bytes, other, edit loaded)
  check(
    look_at_everyone(records, other, edit loaded) == 6_000_000,
    "the first look with a new ladder",
  )
  check(look_at_everyone(records, other, edit loaded) == 0, "the second look with a new ladder")
}
