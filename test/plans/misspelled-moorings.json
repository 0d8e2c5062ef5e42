{
  "cell_size_m": 20,
  "basin": ["~ 4 4 4"],
  "tide": {"constituents": [{"amplitude_m": 1, "period_h": 12, "phase_deg": 0}]},
  "mooring": [
    {"name": "Berth", "at": {"row": 1, "column": 2}, "limit_m_s": 0.3}
  ]
}
