{
  "base_address": "0x0801F000",
  "byte_order": "little",
  "items": [
    { "name": "assist", "address": "0x0801F000",
      "shape": { "map": { "rows": "speed", "columns": "torque", "order": "columns_first" } },
      "storage": "uint8", "factor": 0.5, "min": 0, "max": 60, "unit": "A" },
    { "name": "torque", "address": "0x0801F006", "shape": { "axis": 2 },
      "storage": "uint8", "factor": 0.5, "min": 0, "max": 10, "unit": "Nm" },
    { "name": "speed", "address": "0x0801F008", "shape": { "axis": 3 },
      "storage": "uint8", "min": 0, "max": 200, "unit": "km/h" },
    { "name": "damping", "address": "0x0801F00B", "shape": { "curve": "speed" },
      "storage": "uint8", "factor": 0.25, "min": 0, "max": 10 },
    { "name": "friction", "address": "0x0801F00E", "shape": { "curve": "speed" },
      "storage": "uint8", "factor": 0.01, "min": 0, "max": 2, "unit": "Nm" },
    { "name": "max_torque", "address": "0x0801F012", "shape": "constant",
      "storage": "uint16", "factor": 0.01, "min": 0, "max": 9, "unit": "Nm" }
  ]
}
