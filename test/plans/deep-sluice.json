{
  "cell_size_m": 300,
  "basin": [
    "~ # 6 6 6 6",
    "~ # 6 6 6 6"
  ],
  "tide": {"constituents": [{"amplitude_m": 1.3, "period_h": 12.42}]},
  "culverts": [
    {"name": "Sluice", "cost": 100, "from": {"row": 1, "column": 1}, "to": {"row": 1, "column": 3}, "width_m": 1, "height_m": 1, "length_m": 0.3}
  ],
  "moorings": [
    {"name": "Mouth", "at": {"row": 1, "column": 3}, "limit_m_s": 6.5}
  ],
  "model": {"clear_below": 0.1}
}
