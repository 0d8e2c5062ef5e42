{
  "cell_size_m": 20,
  "basin": ["~ 3"],
  "tide": {"constituents": []},
  "model": {"days": 2, "dispersion_m2_s": 0.01}
}
