// Tunes a small steering controller, and then carries the tune over to its next firmware.

import calibration { Image, Layout, Tune }

// A real tool would read the descriptions and the images from files.
const old_description: [u8] = embed "old.json"
const new_description: [u8] = embed "new.json"
const old_firmware: [u8] = embed "old.bin"
const new_firmware: [u8] = embed "new.bin"

fn show(title: Str, image: Image) {
  Console.print(title)
  for item in image.layout.definitions() {
    Console.print(
      "  {item.address} {item.name.pad_end(10)} {image.values(item.name)} {item.unit}".trim_end()
    )
  }
}

fn main() {
  var tune = Tune(Layout.from_json(old_description), old_firmware)
  show("As built", tune.working)

  tune.set("max_torque", 9.5)
  tune.set("assist", 25.0, at: [2, 1])
  tune.set_values("speed", [0.0, 60.0, 100.0])  // This resamples damping and assist.
  tune.set("damping", 4.4, at: [1])
  show("Tuned, with changes to {tune.changed().join(", ")}", tune.working)

  tune.set("max_torque", 15.0) catch problem { Console.print("Refused: {problem}") }
  tune.set("speed", 110.0, at: [1]) catch problem { Console.print("Refused: {problem}") }

  var next = Tune(Layout.from_json(new_description), new_firmware)
  report = next.transfer_from(tune.working)
  show("In the new firmware", next.working)
  for entry in report.entries { Console.print("{entry}") }
  for warning in report.warnings { Console.print("Warning: {warning}") }
}
