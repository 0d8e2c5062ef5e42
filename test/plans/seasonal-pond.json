{
  "cell_size_m": 20,
  "basin": ["~ 3 -1.1 3"],
  "tide": {
    "constituents": [
      {"amplitude_m": 1, "period_h": 12.42},
      {"amplitude_m": 0.2, "period_h": 8766, "phase_deg": 180}
    ]
  }
}
