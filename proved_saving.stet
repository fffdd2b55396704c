// Rules about saving a memory and loading it again, in terms of the public calls.

part of proved

spec fn is_same_ladder(a: Ladder, b: Ladder) -> Bool {
  every record: Ratio { a.standing(record) == b.standing(record) }
}

// Rule 6: a loaded memory is as `no_crossing_is_missed` requires it, if the saved one was. So a
// series of batches may have restarts in it.
pub fn no_restart_hides_a_crossing(
  last_levels: [Int],
  memory: [Standing],
  saved_ladder: Ladder,
  ladder: Ladder,
  edit bytes: [u8],
  edit loaded: [Standing],
) {
  require bytes.size == usage_ratios.saved_size(memory.size)
  require loaded.size == memory.size, last_levels.size == memory.size
  proved require every user, entry in memory { stands_for(entry, last_levels[user]) }

  claim succeeds and every user, entry in loaded { stands_for(entry, last_levels[user]) }

  restart(memory, saved_ladder, ladder, edit bytes, edit loaded)
}

// Rule 8: everyone comes back at their level, whatever the buffer and the second memory held.
pub fn restart(
  memory: [Standing],
  saved_ladder: Ladder,
  ladder: Ladder,
  edit bytes: [u8],
  edit loaded: [Standing],
) {
  require bytes.size == usage_ratios.saved_size(memory.size), loaded.size == memory.size

  claim succeeds
  claim every user, saved in memory { loaded[user].level() == saved.level() }
  claim every user, saved in memory {
    if saved.level() < 8 and is_same_ladder(saved_ladder, ladder) {
      loaded[user] == saved
    } else {
      loaded[user].is_borderline() == (saved.level() > 0)
    }
  }

  usage_ratios.save(memory, saved_ladder, edit bytes)
  proof same_codes_mean_same_ladder(saved_ladder, ladder)
  usage_ratios.load(bytes, ladder, edit loaded)
}

// Rule 9: a changed byte never loads. `flipped` has the bits that change, so this covers every
// other value of every byte. The second memory may be of any length.
pub fn no_changed_byte_loads(
  memory: [Standing],
  saved_ladder: Ladder,
  ladder: Ladder,
  at: Size,
  flipped: u8,
  edit bytes: [u8],
  edit loaded: [Standing],
) {
  require bytes.size == usage_ratios.saved_size(memory.size), at < bytes.size, flipped != 0

  claim fails and loaded == old loaded

  usage_ratios.save(memory, saved_ladder, edit bytes)
  spec saved = copy bytes
  bytes[at] ^= flipped
  proof changed_byte_breaks_the_checksum(saved, bytes, at)
  usage_ratios.load(bytes, ladder, edit loaded)
}

// Rule 10: after a load with another ladder, a look lists all who were or are above level 0. The
// ladders aren't the same, since they give the record `apart` different standings.
pub fn no_other_ladder_hides_a_move(
  memory: [Standing],
  saved_ladder: Ladder,
  ladder: Ladder,
  apart: Ratio,
  records: [Ratio],
  from: Size,
  edit bytes: [u8],
  edit loaded: [Standing],
  edit found: [Move],
) -> Batch {
  require bytes.size == usage_ratios.saved_size(memory.size), loaded.size == memory.size
  require from <= records.size, found.size > 0, memory.size == records.size
  require saved_ladder.standing(apart) != ladder.standing(apart)

  claim succeeds and every user in from..result.next {
    is_among(found[..result.count], user)
      == (memory[user].level() > 0 or ladder.standing(records[user]).level() > 0)
  }

  restart(memory, saved_ladder, ladder, edit bytes, edit loaded)
  what_a_look_does(records, ladder, edit loaded, from, edit found)
}

// The rest are README.md's further promises about saving and loading.

// The header's numbers for a ladder are the ones that README.md gives.
pub proof fn what_a_line_code_is(lines: [Line], ladder: Ladder, at: Size) {
  require is_ladder(lines), is_made_of(ladder, lines)

  claim saving.line_code(ladder, at) == match lines.get(at) {
    some(:share(part, whole)) => Ratio.pack(part, whole).bits()
    some(:over_limit) => 0xffff
    none => 0
  }
}

// If bytes load with the ladder that they name, then saving could have written them, since it
// writes them again.
pub fn only_saved_bytes_load(
  bytes: [u8],
  ladder: Ladder,
  edit memory: [Standing],
  edit again: [u8],
) {
  require again.size == usage_ratios.saved_size(memory.size)

  claim if succeeds and layout.file_names_ladder(bytes, ladder) { again == bytes }

  usage_ratios.load(bytes, ladder, edit memory)
  usage_ratios.save(memory, ladder, edit again)
  proof if layout.file_names_ladder(bytes, ladder) { one_way_to_save(memory, ladder, again, bytes) }
}

// A crash or an erased disk leaves bytes like these.
pub fn no_blank_bytes_load(bytes: [u8], ladder: Ladder, edit memory: [Standing]) {
  proved require bytes.all(byte => byte == 0) or bytes.all(byte => byte == 255)

  claim fails and memory == old memory

  usage_ratios.load(bytes, ladder, edit memory)
}

pub fn no_other_number_of_users_loads(
  memory: [Standing],
  saved_ladder: Ladder,
  ladder: Ladder,
  edit bytes: [u8],
  edit loaded: [Standing],
) {
  require bytes.size == usage_ratios.saved_size(memory.size), loaded.size != memory.size

  claim fails and loaded == old loaded

  usage_ratios.save(memory, saved_ladder, edit bytes)
  usage_ratios.load(bytes, ladder, edit loaded)
}
