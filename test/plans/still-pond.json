{
  "cell_size_m": 10,
  "basin": ["~ # 2 2 -1"],
  "tide": {"constituents": []},
  "culverts": [
    {"name": "Cut", "cost": 500, "from": {"row": 1, "column": 1}, "to": {"row": 1, "column": 3}, "width_m": 1, "height_m": 1}
  ],
  "islands": [
    {"name": "Eyot", "from": {"row": 1, "column": 4}, "to": {"row": 1, "column": 4}}
  ],
  "moorings": [
    {"name": "Berth", "at": {"row": 1, "column": 3}, "limit_m_s": 0.5}
  ],
  "frontages": [
    {"name": "Flats", "from": {"row": 1, "column": 3}, "to": {"row": 1, "column": 5}, "clear_within_h": 10}
  ],
  "model": {"days": 1, "dispersion_m2_s": 0}
}
