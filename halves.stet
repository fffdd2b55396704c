// What each F16 is worth, according to std's floats. It's only here for the proofs in proved.stet.
// It's meant to catch a slip in ratio.stet, so it mustn't import that or share a constant with it.

import half { F16 }

// A value is counted in units of 2^-24, so that it's a whole number.
pub const units_in_one = 16_777_216

// The value of each finite F16 that isn't negative, by its bits. The build works these out.
pub const finite_values: List<Int> = list_finite_values()

fn list_finite_values() -> List<Int> {
  var values = List<Int>()
  loop {
    number = F64(F16.from_bits(u16(values.size)).to_f32())
    if not number.is_finite() { return values }

    units = number * F64(units_in_one)
    if units != units.floor() { panic("an F16 isn't a whole number of units") }
    values.push(units.to_int() else panic("an F16 is too large for an Int"))
  }
}

// Whether x is finite, and isn't negative.
pub spec fn is_finite(x: F16) -> Bool { x.bits() < finite_values.size }

pub spec fn is_infinity(x: F16) -> Bool { x.to_f32().bits() == F32.infinity().bits() }

pub spec fn units(x: F16) -> Int {
  require is_finite(x)

  finite_values[x.bits()]
}

// Whether x is at least usage / limit, in exact arithmetic.
pub spec fn is_at_least(x: F16, usage: Int, limit: Int) -> Bool {
  is_infinity(x) or (is_finite(x) and units(x) * limit >= usage * units_in_one)
}
