{
  "cell_size_m": 20,
  "basin": ["~ 3"],
  "tide": {
    "constituents": [
      {"amplitude_m": 1.5, "period_h": 12.42},
      {"amplitude_m": 0.3, "period_h": 6.21, "phase_deg": 180}
    ]
  },
  "frontages": [
    {"name": "Quay", "from": {"row": 1, "column": 1}, "to": {"row": 1, "column": 2}, "clear_within_h": 6}
  ]
}
