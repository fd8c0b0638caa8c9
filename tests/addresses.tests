// How an address may be written in a description's JSON.

import calibration { Layout, Tune }

// A description with one constant. The two addresses are JSON values.
fn described(base: Str, address: Str) -> Text {
  """
    \{ "base_address": {base}, "byte_order": "little", "items": [
      \{ "name": "gain", "address": {address}, "shape": "constant", "storage": "uint8",
        "min": 0, "max": 100 }
    ] }
    """
}

fn refusal(base: Str, address: Str) -> Text? {
  _ = Layout.from_json(described(base, address)) catch problem { return "{problem}" }
  none
}

test "an address in text is refused without its 0x" {
  (base, address, path) = each(
    (`"20000000"`, `"20000010"`, "base_address"),
    (`"20000000"`, `"0x20000010"`, "base_address"),
    (`"0x20000000"`, `"20000010"`, "items[0].address"),
  )

  expect refusal(base, address) is some(line) and line.starts_with("\"{path}\": ")
}

test "an address with 0x, or as a plain number, leads to its byte" {
  (base, address) = each((`"0x20000000"`, `"0x20000010"`), ("4096", "4112"))
  var tune = Tune(Layout.from_json(described(base, address)), [0; 32])
  tune.set("gain", 7.0)
  expect tune.working.bytes == List.filled_by(32, at => u8(if at == 16 { 7 } else { 0 }))
}
