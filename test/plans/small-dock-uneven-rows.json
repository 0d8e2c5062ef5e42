{
  "cell_size_m": 20,
  "basin": [
    "~ 2 2 2 # 2 2",
    "~ # 2 2 # # 2",
    "~"
  ],
  "tide": {"constituents": [{"amplitude_m": 1, "period_h": 12}]},
  "culverts": [
    {"name": "Pipe", "cost": 100, "from": {"row": 1, "column": 1}, "to": {"row": 1, "column": 6}, "width_m": 0.5, "height_m": 1},
    {"name": "Tunnel", "cost": 9000, "from": {"row": 1, "column": 4}, "to": {"row": 1, "column": 6}, "width_m": 5, "height_m": 1}
  ],
  "moorings": [
    {"name": "Berth", "at": {"row": 1, "column": 6}, "limit_m_s": 0.05}
  ],
  "model": {"days": 3, "step_s": 300}
}
