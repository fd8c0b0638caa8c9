// How an address may be written in a description's JSON.

import calibration { Address, Description, Layout, Tune }
import json

// A description with one constant. The two addresses are JSON values.
fn described(base: Str, address: Str) -> Text {
  """
    \{ "base_address": {base}, "byte_order": "little", "items": [
      \{ "name": "gain", "address": {address}, "shape": "constant", "storage": "uint8",
        "min": 0, "max": 100 }
    ] }
    """
}

fn refusal(base: Str, address: Str) -> Text? {
  _ = Layout.from_json(described(base, address)) catch problem { return "{problem}" }
  none
}

test "an address in text is refused without its 0x" {
  (base, address, path) = each(
    (`"20000000"`, `"20000010"`, "base_address"),
    (`"20000000"`, `"0x20000010"`, "base_address"),
    (`"0x20000000"`, `"20000010"`, "items[0].address"),
  )

  expect refusal(base, address) is some(line) and line.starts_with("\"{path}\": ")
}

test "an address with 0x, or as a plain number, leads to its byte" {
  (base, address) = each((`"0x20000000"`, `"0x20000010"`), ("4096", "4112"))
  var tune = Tune(Layout.from_json(described(base, address)), [0; 32])
  tune.set("gain", 7.0)
  expect tune.working.bytes == List.filled_by(32, at => u8(if at == 16 { 7 } else { 0 }))
}

// Returns the address that a JSON value is read as, which has to be the same in both places.
fn read_as(written: Str) -> u32? {
  as_base = json.try_decode<Description>(described(written, "0")).map(each => each.base_address)
  as_item = json.try_decode<Description>(described("0", written)).map(each => each.items[0].address)
  expect as_base == as_item
  as_base.map(address => u32(address))
}

test "however an address is written, it's read as what was meant or is refused" (meant: u32) {
  hex = meant.hex(each(1, 8))
  for plain in ["{meant}", json.quote("0x{hex}"), json.quote("0x{hex.upper_ascii()}")] {
    expect read_as(plain) == meant
  }

  expect read_as(json.encode(Address(meant))) == meant

  // Nothing in such text says whether it's hex or decimal.
  for unclear in [hex, "{meant}", meant.zero_pad(10)] {
    expect read_as(json.quote(unclear)) is none and Address.read(unclear) is none
  }
}

test "a number has to be a plain one of 32 bits" {
  expect read_as("4294967295") == 0xffff_ffff
  expect read_as(each("4294967296", "-4", "-0", "4096.0", "4096.5", "4e3", "null", "true")) is none
}
