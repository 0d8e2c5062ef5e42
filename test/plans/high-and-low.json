{
  "cell_size_m": 200,
  "basin": ["~ # 3"],
  "tide": {"constituents": [{"amplitude_m": 1.3, "period_h": 12.42}]},
  "culverts": [
    {"name": "High", "cost": 100, "from": {"row": 1, "column": 1}, "to": {"row": 1, "column": 3}, "width_m": 1, "height_m": 1, "length_m": 10, "floor_depth_m": -0.5},
    {"name": "Low", "cost": 150, "from": {"row": 1, "column": 1}, "to": {"row": 1, "column": 3}, "width_m": 1, "height_m": 1, "length_m": 10}
  ],
  "frontages": [
    {"name": "Homes", "from": {"row": 1, "column": 3}, "to": {"row": 1, "column": 3}, "clear_within_h": 150}
  ],
  "model": {"days": 7}
}
