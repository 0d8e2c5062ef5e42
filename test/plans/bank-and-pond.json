{
  "cell_size_m": 20,
  "basin": ["~ 2 -1.845 -1.92 -1.92 -1.92 -1.92 -1.92 -1.92 6"],
  "tide": {"constituents": [{"amplitude_m": 1.3, "period_h": 12.42}, {"amplitude_m": 0.4, "period_h": 12}, {"amplitude_m": 0.25, "period_h": 12.66}]}
}
