{
  "cell_size_m": 100,
  "basin": ["~ # 3 3 3"],
  "tide": {"constituents": [{"amplitude_m": 1.3, "period_h": 12.42}]},
  "culverts": [
    {"name": "Cut", "cost": 100, "from": {"row": 1, "column": 1}, "to": {"row": 1, "column": 3}, "width_m": 0.5, "height_m": 0.5}
  ],
  "moorings": [
    {"name": "Mouth", "at": {"row": 1, "column": 3}, "limit_m_s": 1.5}
  ]
}
