// Plans for random cars. A slow model says which writes and batches there have to be, and a car
// that takes them is looked at after every write.

import calibration { Address, Batch, Definition, Refusal, Write }
import random { Rng }
import ./helpers { open }
import ./plain { Firmware, pick, width }
import ./realistic { random_words, realistic_firmware }
import ./steps { limits }

fn base(firmware: Firmware) -> Int { Int(firmware.description.base_address) }

fn first_bad_point(firmware: Firmware, item: Definition) -> Int? {
  if item.shape is not :axis(_) { return none }
  points = firmware.values(item)
  for at, point in points {
    if not point.is_finite() or (at > 0 and point <= points[at - 1]) { return at }
  }

  none
}

// Some of the values differ from the image's. Now and then the car is one that has to be refused.
fn random_car(edit rng: Rng, image: Firmware) -> Firmware {
  var car = copy image
  for item in image.description.items {
    if rng.below(3) == 0 { continue }
    loop {
      positions = car.positions(item)
      for index, bits in random_words(edit rng, item, positions.size) {
        at = positions[index]
        car.put(item, at, if rng.below(4) == 0 { u32(image.bits(item, at)) } else { bits })
      }

      if first_bad_point(car, item) is none or rng.below(20) == 0 { break }
    }
  }

  while rng.below(6) == 0 { car.bytes[rng.below(car.bytes.size)] ^= 0x80 }
  car
}

fn changed_cells(image: Firmware, car: Firmware, item: Definition) -> List<List<Int>> {
  image.positions(item).filter(at => image.bits(item, at) != car.bits(item, at))
}

// Returns every refusal that applies, in the words of `summary`.
fn refusals(image: Firmware, car: Firmware, max_write: Int) -> List<Text> {
  var found = List<Text>(), owned = Set<Int>()
  for item in image.description.items {
    owned.extend(image.positions(item).flat_map(at => image.offsets(item, at)))
    if first_bad_point(car, item) is some(point) { found.push("{item.name} at point {point}") }
    (low, high) = limits(item)
    for at in changed_cells(image, car, item) {
      if width(item) > max_write { found.push("{item.name} is too wide") }
      if not low <= image.value(item, at) <= high { found.push("{item.name} in cell {at}") }
    }
  }

  for offset, byte in car.bytes {
    if byte != image.bytes[offset] and not owned.has(offset) {
      return found + ["address {base(image) + offset}"]
    }
  }

  found
}

fn summary(refusal: Refusal) -> Text {
  match refusal {
    :write_size_below_one | :wrong_car_size(_) => "a size"
    :other_firmware(address) => "address {address}"
    :car_axis_not_increasing(axis, point) => "{axis} at point {point}"
    :value_too_wide(item) => "{item} is too wide"
    :outside_limits(item, refused) => "{item} in cell {refused.at}"
  }
}

// Returns an item's writes, in order of address.
fn model_writes(image: Firmware, car: Firmware, item: Definition, max_write: Int) -> List<Write> {
  var left = changed_cells(image, car, item).flat_map(at => image.offsets(item, at)).sorted()
  var writes = List<Write>()
  while left.first() is some(start) {
    ends = left.map(offset => offset + 1).filter(end => (end - start) % width(item) == 0)
    end = ends.last_where(each => each - start <= max_write) else panic("a value fits")
    address = Address(u32(base(image) + start))
    writes.push(Write { address, bytes: image.bytes[start..end] })
    left = left.filter(offset => offset >= end)
  }

  writes
}

fn is_tied(image: Firmware, a: Definition, b: Definition) -> Bool {
  image.axes(a).has(b)
    or image.axes(b).has(a)
    or image.description.items.any(map => image.axes(map).has(a) and image.axes(map).has(b))
}

fn model_groups(image: Firmware, car: Firmware) -> List<List<Definition>> {
  var left = image.description.items.filter(item => image.words(item) != car.words(item))
  left.sort_by(item => Int(item.address))
  var groups = List<List<Definition>>()
  while not left.is_empty() {
    var group: List<Definition> = [left[0]]
    for _ in left {
      group =
        left.filter(item => group.any(member => member == item or is_tied(image, member, item)))
    }

    left = left.filter(item => not group.has(item))
    groups.push(group)
  }

  groups
}

fn expect_as_modeled(plan: [Batch], image: Firmware, car: Firmware, max_write: Int) {
  groups = model_groups(image, car)
  expect plan.map(batch => batch.items) == groups.map(group => group.map(item => item.name))
  for index, batch in plan {
    var done = 0
    for item in groups[index] {
      expected = model_writes(image, car, item, max_write)
      var found = copy batch.writes[done..].first_items(expected.size)
      if item.shape is :axis(_) { found.sort_by(write => Int(write.address)) }
      expect found == expected
      done += expected.size
    }

    expect done == batch.writes.size
  }
}

fn receive(edit car: Firmware, write: Write) {
  for index, byte in write.bytes { car.bytes[Int(write.address) - base(car) + index] = byte }
}

fn expect_safe(now: Firmware, image: Firmware, car: Firmware) {
  for item in image.description.items {
    expect first_bad_point(now, item) is none
    for at in image.positions(item) {
      expect [car.bits(item, at), image.bits(item, at)].has(now.bits(item, at))
    }
  }
}

fn expect_whole_tables(now: Firmware, image: Firmware, car: Firmware) {
  for item in image.description.items {
    parts = image.axes(item) + [item]
    expect [car, image].any(whole => parts.all(part => now.words(part) == whole.words(part)))
  }
}

// Returns an image, a car and the size of a write.
fn random_request(edit rng: Rng) -> (Firmware, Firmware, Int) {
  image = realistic_firmware(edit rng, [])
  (image, random_car(edit rng, image), pick(edit rng, [1, 3, 4, 4, 4, 5, 6, 7, 8, 9, 12, 99]))
}

test "a plan or its refusal is the one that the model gives" (seed: u64) {
  var rng = random.new(seed)
  (image, car, max_write) = random_request(edit rng)
  reasons = refusals(image, car, max_write)
  opened = open(image).working
  plan = opened.plan_for(car.bytes, max_write) catch refusal {
    expect reasons.has(summary(refusal))
    return
  }

  expect reasons == []
  expect_as_modeled(plan, image, car, max_write)
}

test "the car is safe after each write, in any order of batches, and can be planned for again" (
  seed: u64,
) {
  var rng = random.new(seed)
  (image, car, max_write) = random_request(edit rng)
  if not refusals(image, car, max_write).is_empty() { return }

  opened = open(image).working
  var plan = opened.plan_for(car.bytes, max_write), now = copy car
  rng.shuffle(edit plan)
  for batch in plan {
    for write in batch.writes {
      receive(edit now, write)
      expect_safe(now, image, car)

      var resumed = copy now
      for rest in opened.plan_for(now.bytes, max_write).flat_map(each => each.writes) {
        receive(edit resumed, rest)
      }

      expect resumed.bytes == image.bytes
    }

    expect_whole_tables(now, image, car)
  }

  expect now.bytes == image.bytes
}
