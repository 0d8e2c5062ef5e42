{
  "cell_size_m": 15,
  "basin": [
    "~ # # # # # # # # # # # # # # # # # # # # # # # # # # # # # # #",
    "~ # # # 3 3 3 3 3 # # # # # # # # # # # # # # # # # # # # # # #",
    "~ # # # 3 3 3 3 3 # # # # # 0 0 0 0 # # # # # # 3 3 3 # # # # #",
    "~ # # # 4 4 4 4 4 # # # # # 1 1 1 1 # # # # # # 3 3 3 # # # # #",
    "~ # # # 4 4 4 4 4 # # # # # 2 2 2 2 # # # # # # 3 3 3 # # # # #",
    "~ # # # 4 4 4 4 4 # # # # # 4 4 4 4 # # # # # # 3 3 3 # # # # #",
    "~ # # # 4 4 4 4 4 # # # # # 4 4 4 4 # # # # # # 3 3 3 # # # # #",
    "~ # # # 4 4 4 4 4 # # # # # 4 4 4 4 # # # # # # # # # # # # # #",
    "~ # # # 4 4 4 4 4 # # # # # 4 4 4 4 # # # # # # # # # # # # # #",
    "~ # # # 5 5 5 5 5 5 5 5 5 5 5 5 5 5 5 5 5 5 5 5 4 4 4 4 4 # # #",
    "~ # # # 5 5 5 5 5 5 5 5 5 5 5 5 5 5 5 5 5 5 5 5 4 4 4 4 4 # # #",
    "~ # # # 6 6 6 6 6 6 6 6 6 6 6 6 5 5 5 5 5 5 5 5 4 4 4 4 4 # # #",
    "~ # # # 6 6 6 6 6 6 6 6 6 6 6 6 5 5 5 5 5 5 5 5 4 4 4 4 4 # # #",
    "~ 4 4 4 6 6 6 6 6 6 6 6 6 6 6 6 5 5 5 5 5 5 5 5 4 4 4 4 4 # # #",
    "~ 4 4 4 6 6 6 6 6 6 6 6 6 6 6 6 5 5 5 5 5 5 5 5 4 4 4 4 4 # # #",
    "~ # # # 6 6 6 6 6 6 6 6 6 6 6 6 5 5 5 5 5 5 5 5 4 4 4 4 4 # # #",
    "~ # # # 5 5 5 5 5 5 5 5 5 5 5 5 5 5 5 5 5 5 5 5 4 4 4 4 4 # # #",
    "~ # # # # # # # # # # # # # # # # # # # # # # # # # # # # # # #",
    "~ # # # # # # # # # # # # # # # # # # # # # # # # # # # # # # #",
    "~ ~ ~ ~ ~ ~ ~ ~ ~ ~ ~ ~ ~ ~ ~ ~ ~ ~ ~ ~ ~ ~ ~ ~ ~ ~ ~ ~ ~ ~ ~ ~"
  ],
  "tide": {
    "constituents": [
      {"amplitude_m": 1.3, "period_h": 12.42},
      {"amplitude_m": 0.4, "period_h": 12, "phase_deg": 180}
    ]
  },
  "culverts": [
    {"name": "East Quay", "cost": 420000, "from": {"row": 20, "column": 29}, "to": {"row": 17, "column": 29}, "width_m": 3, "height_m": 2},
    {"name": "North Arm", "cost": 310000, "from": {"row": 2, "column": 1}, "to": {"row": 2, "column": 5}, "width_m": 2, "height_m": 2},
    {"name": "Pontoon Cut", "cost": 150000, "from": {"row": 20, "column": 22}, "to": {"row": 17, "column": 22}, "width_m": 3, "height_m": 2},
    {"name": "Graving Dock", "cost": 120000, "from": {"row": 10, "column": 26}, "to": {"row": 7, "column": 26}, "width_m": 1.5, "height_m": 1.5}
  ],
  "islands": [
    {"name": "Garden Island", "from": {"row": 12, "column": 19}, "to": {"row": 14, "column": 21}}
  ],
  "moorings": [
    {"name": "Houseboats", "at": {"row": 17, "column": 22}, "limit_m_s": 0.1},
    {"name": "Ferry stage", "at": {"row": 14, "column": 5}, "limit_m_s": 0.3}
  ]
}
