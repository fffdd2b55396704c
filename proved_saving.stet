// Rules about saving a memory and loading it again, in terms of the public calls.

part of proved

spec fn is_same_ladder(a: Ladder, b: Ladder) -> Bool {
  every record: Ratio { a.standing(record) == b.standing(record) }
}

// Everyone comes back, whatever the buffer and the second memory held before.
pub fn restart(
  memory: [Standing],
  saved_ladder: Ladder,
  ladder: Ladder,
  edit bytes: [u8],
  edit loaded: [Standing],
) {
  require bytes.size == usage_ratios.saved_size(memory.size), loaded.size == memory.size

  claim succeeds
  claim every user, saved in memory { loaded[user].level() == saved.level() }
  claim every user, saved in memory {
    if saved.level() < 8 and is_same_ladder(saved_ladder, ladder) {
      loaded[user] == saved
    } else {
      loaded[user].is_borderline() == (saved.level() > 0)
    }
  }

  usage_ratios.save(memory, saved_ladder, edit bytes)
  proof same_codes_mean_same_ladder(saved_ladder, ladder)
  usage_ratios.load(bytes, ladder, edit loaded)
}

proof fn same_codes_mean_same_ladder(a: Ladder, b: Ladder) {
  spec is_same_codes = every at in 0..8 { saving.line_code(a, at) == saving.line_code(b, at) }
  claim is_same_codes == is_same_ladder(a, b)

  if is_same_codes {
    prove a.size == b.size
    prove every cut in 0..2 * a.size { a.cuts[cut] == b.cuts[cut] }
  }

  if is_same_ladder(a, b) {
    // Infinity matches every line.
    prove a.size == b.size by {
      infinity = ratio.with_bits(0x7c00)
      ladders.first_cuts_are_passed(a, infinity)
      ladders.first_cuts_are_passed(b, infinity)
    }

    // If two cuts differed, the record at the higher one would be past only the lower.
    prove every cut in 0..2 * a.size { a.cuts[cut] == b.cuts[cut] } by {
      record = ratio.with_bits(u16(max(a.cuts[cut], b.cuts[cut])))
      ladders.first_cuts_are_passed(a, record)
      ladders.first_cuts_are_passed(b, record)
    }
  }
}

// The header's numbers for a ladder are the ones that README.md gives.
pub proof fn what_a_line_code_is(lines: [Line], ladder: Ladder, at: Size) {
  require is_ladder(lines), is_made_of(ladder, lines)

  claim saving.line_code(ladder, at) == match lines.get(at) {
    some(:share(part, whole)) => Ratio.pack(part, whole).bits()
    some(:over_limit) => 0xffff
    none => 0
  }
}

// A loaded memory is as `no_crossing_is_missed` requires it, if the saved one was. So a series of
// batches may have restarts in it.
pub fn no_restart_hides_a_crossing(
  last_levels: [Int],
  memory: [Standing],
  saved_ladder: Ladder,
  ladder: Ladder,
  edit bytes: [u8],
  edit loaded: [Standing],
) {
  require bytes.size == usage_ratios.saved_size(memory.size)
  require loaded.size == memory.size, last_levels.size == memory.size
  proved require every user, entry in memory { stands_for(entry, last_levels[user]) }

  claim succeeds and every user, entry in loaded { stands_for(entry, last_levels[user]) }

  restart(memory, saved_ladder, ladder, edit bytes, edit loaded)
}

// If bytes load with the ladder that they name, then saving could have written them, since it
// writes them again.
pub fn only_saved_bytes_load(
  bytes: [u8],
  ladder: Ladder,
  edit memory: [Standing],
  edit again: [u8],
) {
  require again.size == usage_ratios.saved_size(memory.size)

  claim if succeeds and layout.file_names_ladder(bytes, ladder) { again == bytes }

  usage_ratios.load(bytes, ladder, edit memory)
  usage_ratios.save(memory, ladder, edit again)
  proof if layout.file_names_ladder(bytes, ladder) { one_way_to_save(memory, ladder, again, bytes) }
}

proof fn one_way_to_save(memory: [Standing], ladder: Ladder, a: [u8], b: [u8]) {
  require layout.file_holds(a, ladder, memory), layout.file_holds(b, ladder, memory)

  claim a == b

  prove a[..12] == b[..12]

  one_way_to_write_a_body(memory, layout.body_of(a), layout.body_of(b))
}

proof fn one_way_to_write_a_body(memory: [Standing], a: [u8], b: [u8]) {
  require layout.body_holds(a, memory), layout.body_holds(b, memory)

  claim a == b

  prove every at in 0..a.size { a[at] == b[at] } by {
    prove layout.number_at(a, 2 * at) == layout.number_at(b, 2 * at)
    prove layout.number_at(a, 2 * at + 1) == layout.number_at(b, 2 * at + 1)
  }
}

// `flipped` has the bits that change, so this covers every other value of every byte. The second
// memory may be of any length.
pub fn no_changed_byte_loads(
  memory: [Standing],
  saved_ladder: Ladder,
  ladder: Ladder,
  at: Size,
  flipped: u8,
  edit bytes: [u8],
  edit loaded: [Standing],
) {
  require bytes.size == usage_ratios.saved_size(memory.size), at < bytes.size, flipped != 0

  claim fails and loaded == old loaded

  usage_ratios.save(memory, saved_ladder, edit bytes)
  spec saved = copy bytes
  bytes[at] ^= flipped
  proof changed_byte_breaks_the_checksum(saved, bytes, at)
  usage_ratios.load(bytes, ladder, edit loaded)
}

proof fn changed_byte_breaks_the_checksum(saved: [u8], changed: [u8], at: Int) {
  require layout.file_has_checksum(saved), 0 <= at < saved.size, changed.size == saved.size
  require changed == saved.with_item_at(at, changed[at]), changed[at] != saved[at]

  claim not layout.file_has_checksum(changed)

  end = saved.size - 4
  if at < end { crc.crc32_shows_change(0, saved[..end], at, changed[at]) }
}

// A crash or an erased disk leaves bytes like these.
pub fn no_blank_bytes_load(bytes: [u8], ladder: Ladder, edit memory: [Standing]) {
  proved require bytes.all(byte => byte == 0) or bytes.all(byte => byte == 255)

  claim fails and memory == old memory

  usage_ratios.load(bytes, ladder, edit memory)
}

pub fn no_other_number_of_users_loads(
  memory: [Standing],
  saved_ladder: Ladder,
  ladder: Ladder,
  edit bytes: [u8],
  edit loaded: [Standing],
) {
  require bytes.size == usage_ratios.saved_size(memory.size), loaded.size != memory.size

  claim fails and loaded == old loaded

  usage_ratios.save(memory, saved_ladder, edit bytes)
  usage_ratios.load(bytes, ladder, edit loaded)
}

// The ladders aren't the same, since they give the record `apart` different standings.
pub fn no_other_ladder_hides_a_move(
  memory: [Standing],
  saved_ladder: Ladder,
  ladder: Ladder,
  apart: Ratio,
  records: [Ratio],
  from: Size,
  edit bytes: [u8],
  edit loaded: [Standing],
  edit found: [Move],
) -> Batch {
  require bytes.size == usage_ratios.saved_size(memory.size), loaded.size == memory.size
  require from <= records.size, found.size > 0, memory.size == records.size
  require saved_ladder.standing(apart) != ladder.standing(apart)

  claim succeeds and every user in from..result.next {
    is_among(found[..result.count], user)
      == (memory[user].level() > 0 or ladder.standing(records[user]).level() > 0)
  }

  restart(memory, saved_ladder, ladder, edit bytes, edit loaded)
  what_a_look_does(records, ladder, edit loaded, from, edit found)
}
