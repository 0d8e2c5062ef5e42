{
  "cell_size_m": 20,
  "basin": ["~ -1.65 2 -1.4 -1.4 -1.4"],
  "tide": {"constituents": [{"amplitude_m": 1.3, "period_h": 12.42}, {"amplitude_m": 0.4, "period_h": 12, "phase_deg": 180}]},
  "culverts": [
    {"name": "Cut", "cost": 100, "from": {"row": 1, "column": 1}, "to": {"row": 1, "column": 3}, "width_m": 2, "height_m": 2}
  ],
  "model": {"days": 3}
}
