{
  "base_address": "0x0800C000",
  "byte_order": "little",
  "items": [
    { "name": "max_torque", "address": "0x0800C000", "shape": "constant",
      "storage": "uint16", "factor": 0.01, "min": 0, "max": 12, "unit": "Nm" },
    { "name": "deadband", "address": "0x0800C002", "shape": "constant",
      "storage": "uint8", "factor": 0.1, "min": 0, "max": 5, "unit": "deg" },
    { "name": "speed", "address": "0x0800C003", "shape": { "axis": 3 },
      "storage": "uint8", "min": 0, "max": 200, "unit": "km/h" },
    { "name": "torque", "address": "0x0800C006", "shape": { "axis": 2 },
      "storage": "uint8", "factor": 0.5, "min": 0, "max": 10, "unit": "Nm" },
    { "name": "damping", "address": "0x0800C008", "shape": { "curve": "speed" },
      "storage": "uint8", "factor": 0.1, "min": 0, "max": 10 },
    { "name": "assist", "address": "0x0800C00B",
      "shape": { "map": { "rows": "speed", "columns": "torque", "order": "rows_first" } },
      "storage": "uint8", "factor": 0.5, "min": 0, "max": 60, "unit": "A" }
  ]
}
