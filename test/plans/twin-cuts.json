{
  "cell_size_m": 20,
  "basin": ["~ # 4"],
  "tide": {"constituents": [{"amplitude_m": 1, "period_h": 12, "phase_deg": 0}]},
  "culverts": [
    {"name": "First", "cost": 1000, "from": {"row": 1, "column": 1}, "to": {"row": 1, "column": 3}, "width_m": 2, "height_m": 2},
    {"name": "Second", "cost": 3000, "from": {"row": 1, "column": 1}, "to": {"row": 1, "column": 3}, "width_m": 2, "height_m": 2}
  ],
  "frontages": [],
  "model": {"days": 2, "dispersion_m2_s": 0}
}
