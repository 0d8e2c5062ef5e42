{
  "cell_size_m": 20,
  "basin": [
    "~ 3 -1.7 3",
    "~ # # #",
    "~ 0.5 -0.8 9"
  ],
  "tide": {"constituents": [{"amplitude_m": 1, "period_h": 12.42}]},
  "model": {"days": 2},
  "frontages": [
    {"name": "Quay", "from": {"row": 1, "column": 1}, "to": {"row": 1, "column": 3}, "clear_within_h": 24},
    {"name": "Bank", "from": {"row": 1, "column": 3}, "to": {"row": 1, "column": 3}, "clear_within_h": 1},
    {"name": "Hollow", "from": {"row": 3, "column": 2}, "to": {"row": 3, "column": 4}, "clear_within_h": 47},
    {"name": "Back row", "from": {"row": 3, "column": 4}, "to": {"row": 1, "column": 4}, "clear_within_h": 47}
  ]
}
