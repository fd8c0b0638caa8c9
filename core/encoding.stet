// Converts between physical values and the words that the controller stores.

import ./words { ByteOrder, Packing }

// The C type of a stored value, and the range of the numbers that it can hold.
pub table Storage | lowest: F64            | highest: F64 {
  uint8           | 0.0                    | 255.0
  int8            | -128.0                 | 127.0
  uint16          | 0.0                    | 65_535.0
  int16           | -32_768.0              | 32_767.0
  uint32          | 0.0                    | 4_294_967_295.0
  int32           | -2_147_483_648.0       | 2_147_483_647.0
  float32         | -3.4028234663852886e38 | 3.4028234663852886e38
}

pub table packing_of(storage: Storage, byte_order: ByteOrder) -> Packing {
  :uint8 or :int8               | _       => :byte
  :uint16 or :int16             | :little => :little_16
  :uint16 or :int16             | :big    => :big_16
  :uint32 or :int32 or :float32 | :little => :little_32
  :uint32 or :int32 or :float32 | :big    => :big_32
}

inline fn Storage.number_in(self, word: u32) -> F64 {
  match self {
    :uint8 | :uint16 | :uint32 => F64(word)
    :int8 => F64(i8.wrap(word))
    :int16 => F64(i16.wrap(word))
    :int32 => F64(i32.wrap(word))
    :float32 => F64(F32.from_bits(word))
  }
}

// Returns the word for a number that `nearest` gave, or none if the number doesn't fit.
inline fn Storage.word_for(self, number: F64) -> u32? {
  if not @lowest <= number <= @highest { return none }
  match self {
    :uint8 | :int8 => u32(u8.wrap(Int(number)))
    :uint16 | :int16 => u32(u16.wrap(Int(number)))
    :uint32 | :int32 => u32.wrap(Int(number))
    :float32 => F32(number).bits()
  }
}

inline fn Storage.nearest(self, number: F64) -> F64 {
  if self is :float32 { F64(F32(number)) } else { number.round_half_even() }
}

// Returns the distance between the two stored numbers that are on either side of this one.
inline fn Storage.step_at(self, number: F64) -> F64 {
  if self is not :float32 { return 1.0 }
  power_of_two = F64.from_bits(number.bits() & 0x7ff0_0000_0000_0000)
  max(power_of_two, F64(F32.smallest_normal())) * F64(F32.epsilon())
}

// Returns the number that is halfway between those two.
inline fn Storage.tie_at(self, number: F64) -> F64 {
  if self is not :float32 { return number.floor() + 0.5 }
  step = @step_at(number)
  ((number / step).floor() + 0.5) * step
}

// A physical value is (number * multiplier + addend) / divisor. With a divisor, a factor of 0.1 can
// be exact, so a stored 3 reads as 0.3. Otherwise it would read as 0.30000000000000004, and be
// outside a limit of 0.3.
type Scale { multiplier: F64, addend: F64, divisor: F64 }

// An F64 holds every whole number up to this limit, and so every one of this many digits.
const exact_limit = 1 << 53
const exact_digits = 15

fn Scale.new(factor: F64, offset: F64) -> Scale {
  for places in 0..=exact_digits {
    divisor = 10.pow(places)
    multiplier = (factor * F64(divisor)).round().to_int(-exact_limit, exact_limit) else break
    addend = (offset * F64(divisor)).round().to_int(-exact_limit, exact_limit) else break
    if F64(multiplier) / F64(divisor) == factor and F64(addend) / F64(divisor) == offset {
      // In lowest terms, a factor such as 1/32768 multiplies without rounding.
      common = divisor.gcd(multiplier).gcd(addend)
      return Scale {
        multiplier: F64(multiplier / common),
        addend: F64(addend / common),
        divisor: F64(divisor / common),
      }
    }
  }

  Scale { multiplier: factor, addend: offset, divisor: 1.0 }
}

inline fn Scale.to_physical(self, number: F64) -> F64 {
  (number * @multiplier + @addend) / @divisor
}

inline fn Scale.to_number(self, value: F64) -> F64 { (value * @divisor - @addend) / @multiplier }

// One item's storage, scale and limits.
pub type Encoding { storage: Storage, scale: Scale, min: F64, max: F64 }

// Returns none if the scale is no use, because its factor is 0 or its values overflow.
pub fn Encoding.new(storage: Storage, factor: F64, offset: F64, min: F64, max: F64) -> Encoding? {
  scale = Scale(factor, offset)
  span = scale.to_physical(storage.highest) - scale.to_physical(storage.lowest)
  if span == 0.0 or not span.is_finite() { return none }

  var encoding = Encoding { storage, scale, min, max }
  if storage is :float32 {
    // The firmware's 0.1f is a little over 0.1, but it has to count as within a limit of 0.1.
    low = scale.to_physical(encoding.nearest(min))
    high = scale.to_physical(encoding.nearest(max))
    if low.is_finite() and low < min { encoding.min = low }
    if high.is_finite() and high > max { encoding.max = high }
  }

  encoding
}

// It compares bits, since `==` doesn't tell the two zeros apart.
pub fn Encoding.is_same_as(self, other: Encoding) -> Bool {
  claim result == identical(self, other)

  @storage == other.storage
    and @scale.multiplier.bits() == other.scale.multiplier.bits()
    and @scale.addend.bits() == other.scale.addend.bits()
    and @scale.divisor.bits() == other.scale.divisor.bits()
    and @min.bits() == other.min.bits()
    and @max.bits() == other.max.bits()
}

// Whether a physical value is within the limits. A NaN never is.
pub inline fn Encoding.allows(self, value: F64) -> Bool { @min <= value <= @max }

pub inline fn Encoding.decode(self, word: u32) -> F64 {
  @scale.to_physical(@storage.number_in(word))
}

// Returns what to store for a value that was read with another encoding. The float that is nearest
// to a limit stands for that limit, so 0.1f can follow into a limit of 0.1.
pub fn Encoding.adopted(self, value: F64, from: Encoding) -> F64 {
  claim never panics
  claim terminates

  // Only a float that would be refused is ever changed, and only to a limit that rounds to it.
  claim identical(result, value)
    or (from.storage is :float32
      and not @allows(value)
      and (identical(result, @min) or identical(result, @max))
      and from.scale.to_physical(from.nearest(result)) == value)

  if from.storage is not :float32 or @allows(value) or not value.is_finite() { return value }
  limit = if value < @min { @min } else { @max }
  if from.scale.to_physical(from.nearest(limit)) == value { limit } else { value }
}

// The share of a step that we put down to the rounding errors of resampling.
const slack = 1e-6

// Those errors would decide a tie, or push a value that is on a limit outside it. So this moves a
// resampled value onto a tie or a limit that it's within the slack of. A float's steps near 0 are
// finer than any error, so it also moves it onto a limit that it's within `error` of.
pub inline fn Encoding.settled(self, value: F64, error: F64) -> F64 {
  number = @scale.to_number(value)
  near = slack * @storage.step_at(number)
  tie = @storage.tie_at(number)
  is_tie = (number - tie).abs() <= near
  if @allows(value) and not is_tie { return value }

  margin = max(near * (@scale.multiplier / @scale.divisor).abs(), error)
  if not (value.is_finite() and @min - margin <= value <= @max + margin) { return value }
  min(max(if is_tie { @scale.to_physical(tie) } else { value }, @min), @max)
}

// Returns the stored number that is nearest to a physical value, or the even one at a tie. If it
// were `inline`, `encode` would be too large for the prover to see that it returns.
fn Encoding.nearest(self, value: F64) -> F64 {
  // A float could also hold -0, or the rounding error of taking the offset away.
  if @storage is :float32 and value == @scale.to_physical(0.0) { return 0.0 }

  number = @scale.to_number(value)
  nearest = @storage.nearest(number)
  is_clear = (number - nearest).abs() < 0.49 * @storage.step_at(number)
  if is_clear { nearest } else { @break_tie(value, number) }
}

// The number is too rough to show a tie, since 1.015 * 100 is 101.49999999999999. But 101.5 reads
// as exactly 1.015, so the physical values are compared.
fn Encoding.break_tie(self, value: F64, number: F64) -> F64 {
  step = @storage.step_at(number)
  tie = @storage.tie_at(number)
  halfway = @scale.to_physical(tie)
  if value == halfway { return @storage.nearest(tie) }
  is_above = (value > halfway) == (@scale.multiplier > 0.0)
  @storage.nearest(if is_above { tie + step / 2.0 } else { tie - step / 2.0 })
}

// Returns how far a stored number has to move to read as another value. That's one step, except
// that beside an offset, many tiny floats read alike.
fn Encoding.telling_step(self, number: F64) -> F64 {
  max(@storage.step_at(number), 4.0 * F64.epsilon() * (@scale.addend / @scale.multiplier).abs())
}

// Returns the nearest word whose value is within the limits. Returns none if the value itself is
// outside them, or is too large for the storage.
pub inline fn Encoding.encode(self, value: F64) -> u32? {
  claim never panics
  claim if result is some(word) { @allows(value) and @allows(@decode(word)) }

  if not @allows(value) { return none }
  nearest = @nearest(value)
  word = try @storage.word_for(nearest)
  if @allows(@decode(word)) { return word }

  // The nearest step reads as just past a limit, so take the next one back.
  is_too_large = (@decode(word) > @max) == (@scale.multiplier > 0.0)
  step = @telling_step(nearest)
  inner = try @storage.word_for(
    @storage.nearest(if is_too_large { nearest - step } else { nearest + step })
  )
  if @allows(@decode(inner)) { inner } else { none }
}
