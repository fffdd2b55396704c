test "the table goes from zero to 65,504, and each F16 is worth more than the last" {
  expect finite_values.first() == 0 and finite_values.last() == 65_504 * units_in_one
  expect finite_values[F16.from_f32(1.0).bits()] == units_in_one
  for bits in 1..finite_values.size { expect finite_values[bits - 1] < finite_values[bits] }
}
