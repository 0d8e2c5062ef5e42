{
  "cell_size_m": 30,
  "basin": ["~ # 3 -1 3 # ~"],
  "tide": {"constituents": [{"amplitude_m": 2, "period_h": 12.42}]},
  "culverts": [
    {"name": "Wide", "cost": 200, "from": {"row": 1, "column": 1}, "to": {"row": 1, "column": 3}, "width_m": 2, "height_m": 2},
    {"name": "Pipe", "cost": 100, "from": {"row": 1, "column": 7}, "to": {"row": 1, "column": 5}, "width_m": 0.3, "height_m": 0.3}
  ],
  "moorings": [
    {"name": "Slip", "at": {"row": 1, "column": 4}, "limit_m_s": 0.5}
  ],
  "model": {"days": 1, "mooring_days": 1, "clear_below": 0.001}
}
