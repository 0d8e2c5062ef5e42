{
  "cell_size_m": 20,
  "basin": ["~ # 3"],
  "tide": {
    "constituents": [
      {"amplitude_m": 1.5, "period_h": 12.42},
      {"amplitude_m": 0.3, "period_h": 6.21, "phase_deg": 180}
    ]
  },
  "culverts": [
    {"name": "Overflow", "cost": 1000, "from": {"row": 1, "column": 1}, "to": {"row": 1, "column": 3}, "width_m": 1, "height_m": 1, "floor_depth_m": -1.3}
  ]
}
