{
  "cell_size_m": 20,
  "basin": ["~ 4 4 4"],
  "tide": {"constituents": [{"amplitude_m": 1, "period_h": 12, "phase_deg": 0}]},
  "culverts": [
    {"name": "Under", "cost": 1000, "from": {"row": 1, "column": 1}, "to": {"row": 1, "column": 4}, "width_m": 2, "height_m": 2}
  ],
  "islands": [
    {"name": "Eyot", "from": {"row": 1, "column": 3}, "to": {"row": 1, "column": 3}}
  ],
  "model": {"days": 2, "dispersion_m2_s": 0}
}
