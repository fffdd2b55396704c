const most = u64.max_value()

fn packed_float(usage: u64, limit: u64) -> F32 { Ratio.pack(usage, limit).to_f16().to_f32() }

// The value of a finite F16 in steps, according to std and not to this package.
fn float_steps(bits: Int) -> i128 {
  (F64(F16.from_bits(u16(bits)).to_f32()) * 16_777_216.0).to_int() else panic("it's finite")
}

// Searches all the F16s for the first that isn't below the ratio.
fn model_bits(usage: u64, limit: u64) -> Int {
  var low = 0, high = 0x7c00
  while low < high {
    middle = (low + high) / 2
    if float_steps(middle) * limit >= i128(usage) * 16_777_216 {
      high = middle
    } else {
      low = middle + 1
    }
  }

  low
}

// The plain way to pack, with a branch for each special case and a division of 128-bit numbers.
fn plain_bits(usage: u64, limit: u64) -> Int {
  if usage == 0 { return 0 }
  if i128(usage) > i128(limit) * 65_504 { return 0x7c00 }

  steps = Int((i128(usage) * (1 << 24) + limit - 1) / limit)
  dropped = max(u64(steps).bit_width() - 11, 0)
  dropped * 1024 + ((steps + (1 << dropped) - 1) >> dropped)
}

test "a ratio that an F16 can hold is kept, and any other is rounded upward" {
  expect packed_float(1, 2) == 0.5
  expect packed_float(7, 7) == 1.0
  expect packed_float(65_504, 1) == 65_504.0
  expect packed_float(1, 3) == 1366.0 / 4096.0  // The nearest is 1365 / 4096.
  expect packed_float(2049, 1) == 2050.0
}

test "zero usage packs as exactly zero" { expect Ratio.pack(0, each(0, 1, most)).bits() == 0 }

test "any usage of a zero limit packs as over" {
  record = Ratio.pack(each(1, 1000, most), 0)
  expect record.is_over() and record.to_f16().to_f32() == F32.infinity()
}

test "the extreme ratios round upward too" {
  expect Ratio.pack(1, most).bits() == 1
  expect packed_float(65_504_001, 1000) == F32.infinity()
  expect packed_float(most, 1) == F32.infinity()
}

test "one unit over is over, even where a float couldn't tell" {
  limit: u64 = each(1, 2048, 1 << 24, 1 << 53, u64(1) << 63, most - 1)
  expect Ratio.pack(limit + 1, limit).is_over()
  expect not Ratio.pack(limit, limit).is_over()
  expect not Ratio.pack(limit - 1, limit).is_over()
}

test "every F16 packs as itself, and a little more packs as the next one" {
  scale: u64 = each(1, 3, (1 << 24) - 1)
  limit = scale << 24
  for bits in 0..0x7c00 {
    usage = u64(float_steps(bits)) * scale
    expect Ratio.pack(usage, limit).bits() == bits
    expect F64(packed_float(usage, limit)) * 16_777_216.0 == F64(Int(float_steps(bits)))
    expect Ratio.pack(usage + 1, limit).bits() == bits + 1
  }
}

// The shifts spread the ratios over every exponent.
test "packing agrees with a search of all the F16s" (a: u64, b: u64, a_shift: u8, b_shift: u8) {
  (usage, limit) = (a >> Int(a_shift % 64), b >> Int(b_shift % 64))
  expect Ratio.pack(usage, limit).bits() == model_bits(usage, limit)
  expect Ratio.pack(usage, limit).bits() == plain_bits(usage, limit)
}

test "packing agrees with the plain way where ratios stop being finite" {
  limit: u64 = each(1, 2, 1000, 1 << 24, (1 << 40) + 1, (1 << 48) - 1)
  times: u64 = each(65_503, 65_504, 65_505, 65_520, 65_535, 65_536)
  for usage in [limit * times - 1, limit * times, limit * times + 1] {
    expect Ratio.pack(usage, limit).bits() == plain_bits(usage, limit)
  }
}

test "the over-limit threshold leaves out a user who is exactly at the limit" {
  over = Threshold.over_limit()
  expect over.matches(Ratio.pack(most, most - 1)) and over.matches(Ratio.pack(1, 0))
  expect not over.matches(Ratio.pack(most, most)) and not over.matches(Ratio.pack(0, 0))
}

test "a share matches the users at it or above it, and those who pack the same" {
  near = Threshold.at_least(90, 100)
  expect near.matches(Ratio.pack(each(9000, 9001, 10_000, most), 10_000))
  expect near.matches(Ratio.pack(1, 0))
  expect near.matches(Ratio.pack(89_991, 100_000))
  expect not near.matches(Ratio.pack(89_990, 100_000))
  expect not near.matches(Ratio.pack(0, 0))
}

test "a share of zero matches everyone" {
  expect Threshold.at_least(0, 1).matches(Ratio.pack(0, each(0, 5)))
}

test "a share above the largest F16 matches whoever packs as infinity" {
  far_over = Threshold.at_least(100_000, 1)
  expect far_over.matches(Ratio.pack(100_000, 1)) and far_over.matches(Ratio.pack(65_505, 1))
  expect not far_over.matches(Ratio.pack(65_504, 1))
}

test "a share below the smallest F16 matches any usage at all, and only that" {
  barely = Threshold.at_least(1, most)
  expect barely.matches(Ratio.pack(1, each(0, 1, most)))
  expect not barely.matches(Ratio.pack(0, each(0, 1, most)))
}
