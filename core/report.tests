test "a line gives a rounding of any size to six digits" (digits: u32, exponent: i8) {
  rounding = F64.from_decimal(Int(digits) + 1, exponent)
  line = "{Entry { item: "gain", outcome: :converted(rounding) }}"
  expect line.strip_prefix("gain was converted, and rounded by up to ") is some(rest)
    and rest.to_float() is some(shown)
    and shown.is_near(rounding, rounding * 5e-6)
}
