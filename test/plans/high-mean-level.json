{
  "cell_size_m": 20,
  "basin": [
    "~ 1 # 1 ~",
    "# # 1 # #"
  ],
  "tide": {"constituents": [{"amplitude_m": 1, "period_h": 12, "phase_deg": 0}], "mean_level_m": 3},
  "model": {"days": 2, "dispersion_m2_s": 0, "clear_below": 0.27}
}
