// Saves and loads a memory of ten million users, with the compiled vector code. User n has used n
// modulo 10 of a limit of 7.
import usage_ratios { Ladder, Move, Ratio, Standing }

const user_count = 10_000_000

// Ten users' standings are 0, 0, 0, 0, 0, 0, 1, 2, 3 and 3.
const ten_users_saved: List<u8> = [0x00, 0x00, 0x00, 0x42, 0x66]

fn count_moves(records: [Ratio], ladder: Ladder, edit memory: [Standing]) -> Int {
  var found = [Move {}; 1024], from: Size = 0, listed = 0
  while from < records.size {
    batch = usage_ratios.look(records, ladder, edit memory, from, edit found)
    listed += batch.count
    from = batch.next
  }

  listed
}

fn is_damaged(bytes: [u8], ladder: Ladder, edit memory: [Standing]) -> Bool {
  usage_ratios.load(bytes, ladder, edit memory) catch :damaged { return true }
  false
}

fn check(is_true: Bool, what: Str) {
  if not is_true { panic("wrong: {what}") }
}

fn main() {
  ladder = Ladder.new([:share(80, 100), :share(90, 100), :over_limit])
  records = List.filled_by(user_count, user => Ratio.pack(u64(user % 10), 7))
  var memory = List.filled(user_count, Standing.fresh())
  check(count_moves(records, ladder, edit memory) == 4_000_000, "the first look")

  var bytes = List.filled(usage_ratios.saved_size(user_count), u8(0xff))
  usage_ratios.save(memory, ladder, edit bytes)
  check(bytes.size == 5_000_032, "the number of bytes")
  for at, byte in bytes[28..5_000_028] { check(byte == ten_users_saved[at % 5], "a saved byte") }

  var damaged = copy bytes, loaded = List.filled(user_count, Standing.fresh())
  damaged[2_500_000..2_504_096].fill(0)
  check(is_damaged(damaged, ladder, edit loaded), "the load of damaged bytes")
  check(loaded.all(standing => standing == Standing.fresh()), "the memory after a failed load")

  usage_ratios.load(bytes, ladder, edit loaded)
  check(loaded == memory, "the loaded memory")
  check(count_moves(records, ladder, edit loaded) == 0, "the look after the restart")

  other = Ladder.new([:share(50, 100), :share(80, 100), :share(90, 100), :over_limit])
  usage_ratios.load(bytes, other, edit loaded)
  check(count_moves(records, other, edit loaded) == 6_000_000, "the first look with a new ladder")
  check(count_moves(records, other, edit loaded) == 0, "the second look with a new ladder")
}
