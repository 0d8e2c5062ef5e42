{
  "cell_size_m": 40,
  "basin": [
    "~ # 4 4 # 3",
    "~ # 4 4 # #",
    "~ 4 4 4 4 4",
    "~ # # # # #",
    "~ ~ ~ ~ ~ ~"
  ],
  "tide": {"constituents": [{"amplitude_m": 1.2, "period_h": 12.42}]},
  "culverts": [
    {"name": "Pond Cut", "cost": 50000, "from": {"row": 3, "column": 6}, "to": {"row": 1, "column": 6}, "width_m": 1, "height_m": 2},
    {"name": "East Cut", "cost": 300000, "from": {"row": 5, "column": 6}, "to": {"row": 3, "column": 6}, "width_m": 3, "height_m": 2},
    {"name": "Inner Cut", "cost": 20000, "from": {"row": 1, "column": 4}, "to": {"row": 3, "column": 6}, "width_m": 3, "height_m": 2}
  ],
  "moorings": [
    {"name": "Barges", "at": {"row": 2, "column": 4}, "limit_m_s": 0.3}
  ],
  "model": {"days": 5, "mooring_days": 5}
}
