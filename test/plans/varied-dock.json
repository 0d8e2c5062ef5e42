{
  "cell_size_m": 10,
  "basin": ["~ 1.5 3 9 # 2", "~ -2  # 9 # 2"],
  "tide": {"constituents": [{"amplitude_m": 1, "period_h": 12}]},
  "islands": [{"name": "Eyot", "from": {"row": 2, "column": 6}, "to": {"row": 2, "column": 6}}],
  "culverts": [
    {"name": "Outer", "cost": 70, "from": {"row": 2, "column": 4}, "to": {"row": 2, "column": 1}, "width_m": 0.5, "height_m": 0.5},
    {"name": "Inner", "cost": 400, "from": {"row": 1, "column": 4}, "to": {"row": 1, "column": 6}, "width_m": 1, "height_m": 1}
  ],
  "moorings": [
    {"name": "Barge", "at": {"row": 1, "column": 3}, "limit_m_s": 0.3},
    {"name": "Skiff", "at": {"row": 2, "column": 4}, "limit_m_s": 0.003}
  ],
  "model": {"days": 2, "step_s": 300, "dispersion_m2_s": 0.005}
}
