{
  "cell_size_m": 20,
  "basin": ["~ 3 -1.7 3"],
  "tide": {
    "constituents": [
      {"amplitude_m": 1.5, "period_h": 12.42},
      {"amplitude_m": 0.3, "period_h": 6.21, "phase_deg": 180}
    ]
  }
}
