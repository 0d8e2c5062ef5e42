{
  "cell_size_m": 20,
  "basin": ["~ -1.845 # # #", "~ # # 6 6"],
  "tide": {"constituents": [{"amplitude_m": 1.3, "period_h": 12.42}, {"amplitude_m": 0.4, "period_h": 12}, {"amplitude_m": 0.25, "period_h": 12.66}]},
  "culverts": [
    {"name": "Cut", "cost": 100, "from": {"row": 1, "column": 1}, "to": {"row": 2, "column": 4}, "width_m": 1, "height_m": 1, "length_m": 60}
  ],
  "frontages": [
    {"name": "Slip", "from": {"row": 1, "column": 2}, "to": {"row": 1, "column": 2}, "clear_within_h": 6},
    {"name": "Basin", "from": {"row": 2, "column": 4}, "to": {"row": 2, "column": 5}, "clear_within_h": 100}
  ]
}
