// Lemmas for proved.stet's rules about packing and shares.

part of proved

// ratio.stet reads a record's bits just as std does.
proof fn record_is_its_float(record: Ratio) {
  spec float = record.to_f16()
  claim is_infinity(float) == (record.bits() == 0x7c00) by bits
  claim (float.to_f32() > 1.0) == record.is_over()
  claim if record.bits() < 0x7c00 { is_finite(float) and units(float) == steps_of(record.bits()) }

  if record.bits() < 0x7c00 { steps_are_units(record.bits()) }
}

proof fn steps_are_units(bits: u16) {
  require bits < 0x7c00

  claim halves.finite_values[bits] == steps_of(bits)
}

// This is half of `who_a_share_matches`.
proof fn reaching_a_share_matches_it(usage: u64, limit: u64, part: u64, whole: u64) {
  require whole > 0, usage > 0 or limit > 0

  claim if usage * whole >= part * limit {
    Threshold.at_least(part, whole).matches(Ratio.pack(usage, limit))
  }

  // The user's record covers the share, and the threshold is the smallest record that does.
  if usage * whole >= part * limit { prove Ratio.pack(usage, limit).covers(part, whole) }
}
