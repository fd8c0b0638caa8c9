// What a stored number means, and which one a value should get, with the scale worked out in exact
// fractions. This calls none of the package's code.

import big { Integer }
import calibration { Definition }

data Fraction { top: Integer, bottom: Integer }

// Returns `digits` times `base` to the power of `exponent`.
fn fraction(digits: Int, base: Int, exponent: Int) -> Fraction {
  Fraction {
    top: Integer.from_int(base).pow(max(exponent, 0)).mul_int(digits),
    bottom: Integer.from_int(base).pow(max(-exponent, 0)),
  }
}

// A factor or an offset means the decimal that its author wrote.
fn as_written(value: F64) -> Fraction {
  (digits, exponent) = value.decimal_digits() else panic("a scale is finite")
  fraction(digits, 10, exponent)
}

// Returns the F64 that is nearest to the number times the factor, plus the offset.
pub fn reading(item: Definition, number: F64) -> F64 {
  if not number.is_finite() { return number * item.factor }
  (mantissa, exponent) = number.frexp()
  stored = fraction(Int(mantissa.ldexp(53)), 2, exponent - 53)
  (factor, offset) = (as_written(item.factor), as_written(item.offset))
  bottom = stored.bottom.mul(factor.bottom)
  top = stored.top.mul(factor.top).mul(offset.bottom).add(offset.top.mul(bottom))
  top.divide_to_float(bottom.mul(offset.bottom)) else panic("a reading is finite")
}

// Steps count the numbers that a storage can hold, up or down from 0. So a whole number is its own
// step, and a float's step is its bits with a sign.
pub fn number_at(item: Definition, step: Int) -> F64 {
  if item.storage is not :float32 { return F64(step) }
  F64(F32.from_bits(u32(step.abs()))).copysign(F64(step))
}

// Returns the first and last step.
pub fn step_range(item: Definition) -> (Int, Int) {
  match item.storage {
    :uint8 => (0, 0xff)
    :int8 => (-0x80, 0x7f)
    :uint16 => (0, 0xffff)
    :int16 => (-0x8000, 0x7fff)
    :uint32 => (0, 0xffff_ffff)
    :int32 => (-0x8000_0000, 0x7fff_ffff)
    :float32 => (-0x7f7f_ffff, 0x7f7f_ffff)
  }
}

pub fn bits_at(item: Definition, step: Int) -> u32 {
  if item.storage is :float32 { F32(number_at(item, step)).bits() } else { u32.wrap(step) }
}

// Returns a step that is no more than one away from the nearest.
pub fn rough_step(item: Definition, value: F64) -> Int {
  number = (value - item.offset) / item.factor
  if item.storage is not :float32 { return number.round().to_int_clamped(-(1 << 40), 1 << 40) }
  Int(min(F32(number.abs()).bits(), 0x7f7f_ffff)) * (if number < 0.0 { -1 } else { 1 })
}

// Returns the even step if the value is halfway between two, give or take `slack` steps.
fn nearest_step(item: Definition, value: F64, slack: F64) -> Int {
  rough = rough_step(item, value)
  for step in rough - 1..=rough {
    (lower, upper) = (number_at(item, step), number_at(item, step + 1))
    beyond = (value - reading(item, (lower + upper) / 2.0)) / item.factor / (upper - lower)
    if beyond.abs() <= slack { return step + step.floor_mod(2) }
    if beyond < 0.0 { return step }
  }

  rough + 1
}

// Returns the limits. A float's are widened to the nearest floats.
pub fn limits(item: Definition) -> (F64, F64) {
  if item.storage is not :float32 { return (item.min, item.max) }
  ends =
    [item.min, item.max].map(end => reading(item, number_at(item, nearest_step(item, end, 0.0))))
  (min(item.min, ends[0]), max(item.max, ends[1]))
}

// Returns the limit of `into` that a float of `from` stands for, or else just the value.
pub fn meant(value: F64, from: Definition, into: Definition) -> F64 {
  if from.storage is not :float32 or not value.is_finite() { return value }
  (low, high) = limits(into)
  for limit in [low, high] {
    is_nearest = reading(from, number_at(from, nearest_step(from, limit, 0.0))) == value
    if is_nearest and value.clamp(low, high) == limit { return limit }
  }

  value
}

// Returns the step that a value has to be stored as, or none if it has to be refused. A value that
// is within `slack` steps of a tie or a limit counts as being on it.
pub fn step_for(item: Definition, value: F64, slack: F64 = 0.0) -> Int? {
  if not value.is_finite() { return none }
  (low, high) = limits(item)
  size = rough_step(item, value).abs()
  margin = slack * (number_at(item, size + 1) - number_at(item, size)) * item.factor.abs()
  if value != value.clamp(low, high) and not low - margin <= value <= high + margin { return none }

  nearest = nearest_step(item, value.clamp(low, high), slack)
  (first, last) = step_range(item)
  if not first <= nearest <= last { return none }
  for step in [nearest, nearest - 1, nearest + 1] {
    if first <= step <= last and low <= reading(item, number_at(item, step)) <= high { return step }
  }

  none
}

test "the exact arithmetic agrees with sums that were done by hand" {
  item = Definition {
    name: "",
    address: 0,
    shape: :constant,
    storage: :int8,
    factor: -0.01,
    offset: 1.0,
    min: 0.004,
    max: 9.0,
  }

  expect reading(item, 70.0) == 0.3
  expect [1.015, 1.025, 1.0249, 0.004, 0.003, 2.28, 2.29].map(value => step_for(item, value))
    == [-2, -2, -2, 99, none, -128, none]
  expect step_for(item, 1.014_999_999_9) == -1 and step_for(item, 1.014_999_999_9, 1e-6) == -2
}
