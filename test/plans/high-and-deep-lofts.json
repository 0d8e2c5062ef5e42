{
  "cell_size_m": 50,
  "basin": ["~ # 4 4"],
  "tide": {
    "constituents": [
      {"amplitude_m": 1.5, "period_h": 12.42, "phase_deg": 0},
      {"amplitude_m": 0.5, "period_h": 12, "phase_deg": 180},
      {"amplitude_m": 0.3, "period_h": 6.21, "phase_deg": 90},
      {"amplitude_m": 0.2, "period_h": 8766, "phase_deg": 180},
      {"amplitude_m": 0.3, "period_h": 12.66, "phase_deg": 40}
    ]
  },
  "culverts": [
    {"name": "Deep Cut", "cost": 300000, "from": {"row": 1, "column": 1}, "to": {"row": 1, "column": 3}, "width_m": 2, "height_m": 2},
    {"name": "High Cut", "cost": 100000, "from": {"row": 1, "column": 1}, "to": {"row": 1, "column": 3}, "width_m": 3, "height_m": 2, "floor_depth_m": -1, "length_m": 600}
  ],
  "moorings": [
    {"name": "Berth", "at": {"row": 1, "column": 3}, "limit_m_s": 0.79}
  ],
  "frontages": [
    {"name": "Lofts", "from": {"row": 1, "column": 1}, "to": {"row": 1, "column": 4}, "clear_within_h": 200}
  ]
}
