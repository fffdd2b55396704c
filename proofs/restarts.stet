// Lemmas for proved_saving.stet's rules.

part of proved

proof fn same_codes_mean_same_ladder(a: Ladder, b: Ladder) {
  spec is_same_codes = every at in 0..8 { saving.line_code(a, at) == saving.line_code(b, at) }
  claim is_same_codes == is_same_ladder(a, b)

  if is_same_codes {
    prove a.size == b.size
    prove every cut in 0..2 * a.size { a.cuts[cut] == b.cuts[cut] }
  }

  if is_same_ladder(a, b) {
    // Infinity matches every line.
    prove a.size == b.size by {
      infinity = ratio.with_bits(0x7c00)
      ladders.first_cuts_are_passed(a, infinity)
      ladders.first_cuts_are_passed(b, infinity)
    }

    // If two cuts differed, the record at the higher one would be past only the lower.
    prove every cut in 0..2 * a.size { a.cuts[cut] == b.cuts[cut] } by {
      record = ratio.with_bits(u16(max(a.cuts[cut], b.cuts[cut])))
      ladders.first_cuts_are_passed(a, record)
      ladders.first_cuts_are_passed(b, record)
    }
  }
}

proof fn one_way_to_save(memory: [Standing], ladder: Ladder, a: [u8], b: [u8]) {
  require layout.file_holds(a, ladder, memory), layout.file_holds(b, ladder, memory)

  claim a == b

  one_way_to_write_a_body(memory, layout.body_of(a), layout.body_of(b))
}

proof fn one_way_to_write_a_body(memory: [Standing], a: [u8], b: [u8]) {
  require layout.body_holds(a, memory), layout.body_holds(b, memory)

  claim a == b

  prove every at in 0..a.size { a[at] == b[at] } by {
    prove layout.number_at(a, 2 * at) == layout.number_at(b, 2 * at)
    prove layout.number_at(a, 2 * at + 1) == layout.number_at(b, 2 * at + 1)
  }
}

proof fn changed_byte_breaks_the_checksum(saved: [u8], changed: [u8], at: Int) {
  require layout.file_has_checksum(saved), 0 <= at < saved.size, changed.size == saved.size
  require changed == saved.with_item_at(at, changed[at]), changed[at] != saved[at]

  claim not layout.file_has_checksum(changed)

  end = saved.size - 4
  if at < end { crc.crc32_shows_change(0, saved[..end], at, changed[at]) }
}
