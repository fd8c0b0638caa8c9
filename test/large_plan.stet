// Checks and times plans for images of 2 MB in which every value has changed.

import calibration { Address, Definition, Description, Layout, MapAxes, Shape, Storage, Tune }

const image_size = 1 << 21

data WrongAnswer { what: Text }
data TooSlow { what: Text }

// An image, and a car that differs from it in every value.
data Sample { items: List<Definition> = [], image: List<u8> = [], car: List<u8> = [] }

fn Sample.define(edit self, take name: Text, take shape: Shape, storage: Storage) {
  address = Address(u32(@image.size))
  @items.push(Definition { name, address, shape, storage, min: 0.0, max: 1e9 })
}

// The values count up, and each is the one that the car has next.
fn Sample.add(edit self, take name: Text, take shape: Shape, count: Int) {
  @define(name, shape, :uint8)
  for index in 0..count {
    @car.push(u8(index % 200))
    @image.push(u8(index % 200 + 1))
  }
}

// Each map shares one axis with the next, so the ties chain through the whole image.
fn chain_of_maps(points: Int) -> Sample {
  var sample = Sample {}
  sample.add("axis 0", :axis(u32(points)), points)
  for index in 0..image_size / (points * points + points) {
    axes = MapAxes { rows: "axis {index}", columns: "axis {index + 1}", order: :columns_first }
    sample.add(axes.columns, :axis(u32(points)), points)
    sample.add("map {index}", :map(axes), points * points)
  }

  sample
}

fn one_axis() -> Sample {
  var sample = Sample {}
  sample.define("axis", :axis(image_size / 4), :uint32)
  for point in 0..image_size / 4 {
    sample.car.put_le32(u32(point))
    sample.image.put_le32(u32(point + 1))
  }

  sample
}

fn constants() -> Sample {
  var sample = Sample {}
  for index in 0..image_size { sample.add("constant {index}", :constant, 1) }
  sample
}

fn try_plan(what: Str, sample: Sample, max_write: Int, batches: Int, limit: Duration = 1s) {
  layout = Layout(Description { base_address: 0, byte_order: :little, items: sample.items })
  tune = Tune(layout, sample.image)
  start = Clock.monotonic()
  plan = tune.working.plan_for(sample.car, max_write)
  time = Clock.monotonic() - start
  Console.print("{what}, in writes of {max_write}: {time}")
  if time > limit { fail TooSlow { what } }

  var car = copy sample.car
  for batch in plan {
    for write in batch.writes {
      car[Int(write.address)..][..write.bytes.size].copy_from(write.bytes)
    }
  }

  if car != sample.image or plan.size != batches { fail WrongAnswer { what } }
}

fn main() {
  for max_write in [1, 8, image_size] {
    try_plan("maps of 32 by 32", chain_of_maps(32), max_write, batches: 1)
  }

  for max_write in [4, image_size] { try_plan("one axis", one_axis(), max_write, batches: 1) }

  // These have the most items that fit, and take up to 0.7 seconds. Their limit allows for a busy
  // machine, and still catches work that grows with the square of the items.
  try_plan("maps of 2 by 2", chain_of_maps(2), 1, batches: 1, limit: 10s)
  try_plan("constants", constants(), 1, batches: image_size, limit: 10s)
}
