import random

fn encoding(storage: Storage, factor: F64, offset: F64, min: F64, max: F64) -> Encoding {
  Encoding(storage, factor, offset, min, max) else panic("the test's scale is usable")
}

test "a word is scaled, with its sign" {
  expect encoding(:uint8, 0.5, -40.0, -40.0, 80.0).decode(200) == 60.0
  expect encoding(:int8, 1.0, 0.0, -128.0, 127.0).decode(0x80) == -128.0
  expect encoding(:int16, 0.01, 0.0, -9.0, 9.0).decode(0xff85) == -1.23
  expect encoding(:int32, -2.0, 1.0, -9.0, 9.0).decode(0xffff_ffff) == 3.0
  expect encoding(:uint32, 1.0, 0.0, 0.0, 5e9).decode(0xffff_ffff) == 4_294_967_295.0
  expect encoding(:float32, 1.0, 0.0, -9.0, 9.0).decode(0xbfc0_0000) == -1.5
}

test "a decimal factor reaches its limit exactly" {
  tenths = encoding(:uint8, 0.1, 0.0, 0.0, 0.3)
  expect tenths.encode(0.3) == 3 and tenths.decode(3) == 0.3
}

test "a value goes to the nearest step, and a tie to the even one" {
  halves = encoding(:int8, 0.5, 0.0, -9.0, 9.0)
  expect [1.2, 1.3, 1.25, 1.75, -0.6].map(value => halves.encode(value)) == [2, 3, 2, 4, 0xff]
}

test "rounding never steps over a limit" {
  expect encoding(:uint8, 4.0, 0.0, 1.0, 11.0).encode(11.0) == 2
  expect encoding(:uint8, 4.0, 0.0, 1.0, 11.0).encode(1.0) == 1
  expect encoding(:int8, -4.0, 0.0, 1.0, 11.0).encode(11.0) == 0xfe
  expect encoding(:uint8, 4.0, 0.0, 1.0, 3.0).encode(2.0) is none
}

test "a value outside the limits is refused, even if it would round to one" {
  value = each(10.001, -0.001, F64.nan(), F64.infinity(), -F64.infinity())
  expect encoding(each(Storage.all), 1.0, 0.0, 0.0, 10.0).encode(value) is none
}

test "a value that the storage can't hold is refused, whatever the limits" {
  storage = each(Storage.all)
  wide = encoding(storage, 1.0, 0.0, -1e300, 1e300)
  for end in [storage.lowest, storage.highest] {
    expect wide.encode(end) is some(word) and wide.decode(word) == end
  }

  step = if storage is :float32 { 1e32 } else { 1.0 }
  expect wide.encode(storage.lowest - step) is none and wide.encode(storage.highest + step) is none
}

test "a float's limit counts as the float nearest to it" {
  gain = encoding(:float32, 1.0, 0.0, -0.1, 0.1)
  expect gain.encode(0.1) == F32(0.1).bits() and gain.encode(-0.1) == F32(-0.1).bits()
  expect gain.encode(gain.decode(F32(0.1).bits())) == F32(0.1).bits()
  expect gain.encode(0.1000001) is none
}

test "writing back a value that was read gives the same word" (storage: Storage, bits: u32) {
  factor = each(1.0, 0.1, -0.25, 1.0 / 3.0, 360.0 / 65_536.0)
  offset = if storage is :float32 { 0.0 } else { each(0.0, -273.15) }
  wide = encoding(storage, factor, offset, -1e300, 1e300)
  word = bits >> (32 - 8 * packing_of(storage, :little).width)
  value = wide.decode(word)
  if not value.is_finite() {
    expect wide.encode(value) is none
  } else if storage is :float32 and value == 0.0 {
    // A float has two zeros.
    expect wide.encode(value) is some(zero) and wide.decode(zero) == 0.0
  } else {
    expect wide.encode(value) == word
  }
}

test "a scale that can't tell values apart is refused" {
  expect Encoding(:int16, each(0.0, 1e308, F64.nan(), F64.infinity()), 0.0, 0.0, 1.0) is none
  expect Encoding(:int16, 1.0, each(1e300, F64.nan(), F64.infinity()), 0.0, 1.0) is none
}

test "a binary factor reads exactly, even with 32 bits" (word: u32) {
  fixed_point = encoding(:uint32, 1.0 / 32_768.0, 0.0, 0.0, 1e6)
  expect fixed_point.decode(word) == F64(word) / 32_768.0
}

test "a tie goes to the even number with a decimal factor too" {
  expect encoding(:uint16, 0.01, 0.0, 0.0, 9.0).encode(1.015) == 102
}

test "only a tie goes to the even number, and the floats beside it go to the nearest" {
  // The factor and the offset are in millionths.
  factor = each(10_000, 1_000, 100_000, 50_000, 300_000, 2, 500_000, -10_000, -700_000)
  offset = each(0, -273_150_000, 1_234_567)
  start = each(-500, 32_000, -2_147_483_000, 2_147_482_000)
  wide = encoding(:int32, F64.from_decimal(factor, -6), F64.from_decimal(offset, -6), -1e12, 1e12)
  for number in start..start + 1_000 {
    tie = F64.from_decimal(number * factor + factor / 2 + offset, -6)
    expect wide.encode(tie) == u32.wrap(number + number.floor_mod(2))
    expect wide.encode(tie.nextafter(tie - F64(factor))) == u32.wrap(number)
    expect wide.encode(tie.nextafter(tie + F64(factor))) == u32.wrap(number + 1)
  }
}

test "a limit is accepted, even if its own step reads as a little beyond it" {
  // With a factor of 1/60, the step for -0.1 reads as -0.10000000000000142.
  factor = each(1.0 / 60.0, -1.0 / 60.0, 1.0 / 3.0, 100.0 / 255.0)
  sign = each(1.0, -1.0)
  for tenths in 3..1_000 {
    limit = sign * F64(tenths) / 10.0
    minutes = encoding(:int16, factor, -40.0, -limit.abs(), limit.abs())
    expect minutes.encode(limit) is some(word)
      and (minutes.decode(word) - limit).abs() <= factor.abs() * 1.000_001
  }
}

test "a float with an offset accepts its limits, and stores them closely" {
  (factor, offset) = (each(1.0, 0.1, -0.01, 1.0 / 60.0), each(0.0, -273.15, 0.1, 0.3, 40.0))
  for hundredths in -300..300 {
    limit = F64(hundredths) / 100.0
    for gain in [
      encoding(:float32, factor, offset, limit, 9.0),
      encoding(:float32, factor, offset, -9.0, limit),
    ] {
      expect gain.encode(limit) is some(word) and gain.decode(word).is_near(limit, 1e-4)
      expect gain.encode(limit) is some(word) and gain.encode(gain.decode(word)) == word
    }
  }
}

test "a tie between two floats goes to the even one too" {
  (factor, start) = (each(1, 10, 30, -7), each(1 << 24, 30_000_000))
  wide = encoding(:float32, F64.from_decimal(factor, -2), 0.0, -1e12, 1e12)
  for odd in start + 1..start + 2_000 by 2 {
    tie = F64.from_decimal(odd * factor, -2)
    expect wide.encode(tie) == F32(odd).bits()
    expect wide.encode(wide.settled(tie * (1.0 + 1e-15), 0.0)) == F32(odd).bits()
    expect wide.encode(tie.nextafter(0.0)) == F32(odd - 1).bits()
    expect wide.encode(tie.nextafter(2.0 * tie)) == F32(odd + 1).bits()
  }
}

test "a value on or beside a limit is stored no further off than a step" (seed: u64) {
  var rng = random.new(seed)
  for _ in 0..10_000 {
    storage = if rng.below(4) > 0 { :float32 } else { Storage.all[rng.below(Storage.all.size)] }
    factor = [1.0, -1.0, 0.01, 1.8, 3.6, 1_000.0, 1.0 / 60.0, 0.017_453_3][rng.below(8)]
    offset = F64.from_decimal(rng.between(-30_000, 30_000), -rng.below(4))

    // The limit may be so near the offset that a float's step is finer than its reading's.
    limit = offset + factor * F64.from_decimal(rng.between(0, 99), -rng.below(13))
    other = limit + factor * (if rng.below(2) == 0 { 120.0 } else { -120.0 })
    item = encoding(storage, factor, offset, min(limit, other), max(limit, other))
    end = if limit < other { item.min } else { item.max }
    for value in [limit, end, end.nextafter(other)] {
      float_step = max((value - offset).abs() * 1.2e-7, factor.abs() * 1.5e-45)
      step = if storage is :float32 { float_step } else { factor.abs() }
      expect item.encode(value) is some(word)
        and item.decode(word).is_near(value, step + 1e-14 * (offset.abs() + value.abs()))
    }
  }
}

test "a float that was read is written back as the same word, with any offset" (seed: u64) {
  var rng = random.new(seed)
  for _ in 0..200 {
    factor = [1.0, -1.0, 0.01, -0.25, 10.0, 1.0 / 60.0][rng.below(6)]
    offset = F64.from_decimal(rng.between(-30_000, 30_000) * rng.below(2), -rng.below(4))
    wide = encoding(:float32, factor, offset, -1e300, 1e300)

    // Other floats that are tiny beside the offset read alike, so no word could be right for all.
    number = offset / factor * F64.from_decimal(rng.between(-999, 999), -rng.below(7))
    for word in [u32(0), F32(number + 0.0).bits()] { expect wide.encode(wide.decode(word)) == word }
  }
}
