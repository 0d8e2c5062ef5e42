# Reviews

## 2027-01-08, of edc1e64

### What I tried
- 160 random docks with flats, sills, ponds and culverts, each also transposed with its culverts reversed, and rerun with a shorter step. None panicked or diverged, and transposing changed no recommendation.
- 200 more, with a mooring in every deep cell, at the default step and at 2 s. The shorter step raised no peak of over 0.08 m/s by more than 15%.
- 120 more, with and without `--promised`, half of them with frontages. The promise changed no layout's results, and every recommendation was the one that I worked out from a study as long as the long check.
- Plans that are empty, cut short, doubled or piped in, repeated keys, odd names and numbers, no tide, the ends of the ranges, and a full disk. Each got a report or a clear error, except that I stopped one with 1 cm cells after 30 s. README.md warns that small cells are slow.
- Two docks of 100 by 100 cells, one deep and one with a beach. They ran about as fast as README.md says.

### Bugs

**1. Ground that dries out stale is given the clearing time of water that isn't beside it, even across the sea.** That can withhold a recommendation.

    {
      "cell_size_m": 20,
      "basin": ["~ -1.845 # # #",
                "~ #      # 6 6"],
      "tide": {"constituents": [{"amplitude_m": 1.3, "period_h": 12.42}, {"amplitude_m": 0.4, "period_h": 12}, {"amplitude_m": 0.25, "period_h": 12.66}]},
      "culverts": [{"name": "Cut", "cost": 100, "from": {"row": 1, "column": 1}, "to": {"row": 2, "column": 4}, "width_m": 1, "height_m": 1, "length_m": 60}],
      "frontages": [
        {"name": "Slip", "from": {"row": 1, "column": 2}, "to": {"row": 1, "column": 2}, "clear_within_h": 6},
        {"name": "Basin", "from": {"row": 2, "column": 4}, "to": {"row": 2, "column": 5}, "clear_within_h": 100}
      ]
    }

- Right answer: Cut is recommended, and Slip clears after 0.1 h, as it does with no new opening. Slip touches only the sea and walls, and Cut doesn't reach it. NOTES.md has such a cell wait for "the water beside it", and README.md says that dye that reaches the sea never returns.
- The program: "Nothing is recommended", and Cut "misses Slip". Slip takes 20.5 h, which is the time of row 2, column 4, behind the wall. Move Cut's sea end to row 2, column 1, and it's recommended, with the basin's times unchanged.
- It happens across dry ground too. With the same cell size and tide, no culverts or frontages, and the basin `["~ 2 -1.845 -1.92 -1.92 -1.92 -1.92 -1.92 -1.92 6"]`, column 3 never clears. The water beside it clears after 5.5 h, and the stale pond is beyond six cells that are mapped as dry. Make the pond a wall, and column 3 clears after 5.5 h.
- It needs a cell that's 10 cm deep while it's stale and never again in the run, such as a high bank when the dye is released near springs.

**2. A cell that a layout leaves dry still counts in the average, so the improvement is understated.**

    {
      "cell_size_m": 20,
      "basin": ["~ -1.65 2 -1.4 -1.4 -1.4"],
      "tide": {"constituents": [{"amplitude_m": 1.3, "period_h": 12.42}, {"amplitude_m": 0.4, "period_h": 12, "phase_deg": 180}]},
      "culverts": [{"name": "Cut", "cost": 100, "from": {"row": 1, "column": 1}, "to": {"row": 1, "column": 3}, "width_m": 2, "height_m": 2}],
      "model": {"days": 3}
    }

- Right answer: 52.7 h sooner, at 1.90 per hour. NOTES.md says that a cell that's dry before or after is left out of the average. That leaves only column 3, which goes from 72 h to 19.3 h.
- The program: "The average cell clears 13.2 h sooner", at 7.59 per hour. That's the 52.7 h shared among four cells, three of which are dry with Cut. If the owner wants this, it's NOTES.md that's wrong.

### For the owner to decide
Below, "neaps" is the tide of bug 2, cells are 20 m unless I say otherwise, and a culvert runs from the sea to the first dock cell.

- **Should a cut-off pond meet its target because of when the dye is released?** Take `["~ 3 # -1 -1"]`, with a frontage of 100 h on the pond, and a culvert to it from column 2. At neaps, as README.md advises, the pond starts empty, and the report says that "the dock already meets every target". With `phase_deg` 0, it's cut off and misses, and the culvert is recommended.
- **Should a layout meet a target by leaving the frontage dry?** Put a frontage of 5 h on columns 4 to 6 of bug 2. Cut is recommended as meeting it, though the study's tides never cover those cells.
- **Should flooding a dry hollow with slow water cost nothing?** With `["~ # 3 -1.5 -1 -1 -1"]` at neaps and a culvert of 2 by 2 m, three cells that were dry take over 185 h to clear. The saving of 338 h leaves them out.
- **Should a pond's first draining count against a mooring?** Take `["~ # 3 3 3"]` in 100 m cells, one tide of 1.3 m and 12.42 h, a culvert of 0.5 by 0.5 m, and a limit of 1.5 m/s at its mouth. It's refused, even if it's promised, for a peak of 1.735 m/s. A separate model of that pond gives the same peak, but only 1.28 m/s once it has settled. This case also bears on the open question in NOTES.md.
- **Is a year long enough for the long check?** With a 4% swing in the tide over 18.6 years, a culvert is recommended at 0.439 m/s against a limit of 0.46. With `mooring_days` at 3650, it reaches 0.473, and is refused.
- **Should README.md warn that the step can hide a current on a drying flat?** One random dock had a mooring on a flat that's never more than 20 cm deep, with a limit of 0.1 m/s. Its peak in an 8-day study was 0.056 m/s at the default step, and 0.172 with `step_s` at 1. Its culvert was recommended only at the default. README.md advises smaller cells for a close call, but not a shorter step.
- **Should a culvert hold water of its own?** With `["~ # 3"]` at neaps, a culvert of 3 by 2 m and 400 m long clears the pond in 22 h. Its barrel would hold 2,400 m³, and no tide moves more than 1,360 m³, so much the same water would go back and forth. README.md doesn't list this among the model's limits.

## 2027-01-08, of 5e36683

The code is as it was for the review above, so its two bugs are still open. I looked mostly at the hydraulics, and at currents that are too high.

### What I tried
- Ponds behind deep, half-tide and very short culverts, against a separate model of one pond, and against the most that physics allows. Deep culverts agreed to within 0.1 h. Two sills drawn in cells passed no more than a weir can.
- 150 random docks, each also turned half round, moved to a datum 7 m away, and rerun with a 3 s step. None panicked or diverged. Turning and moving changed no recommendation, and no clearing time by over 2 h. The shorter step changed five recommendations, as in the first question below.
- A byte order mark, Windows line ends, odd spaces and spellings of depths, islands in the sea, and the example inside a far larger drawing. Each got a report or a clear error.

### Bugs

**1. A culvert that runs part full passes more water than is physically possible, so it's recommended for a target that it can't meet.**

    {
      "cell_size_m": 200,
      "basin": ["~ # 3"],
      "tide": {"constituents": [{"amplitude_m": 1.3, "period_h": 12.42}]},
      "culverts": [
        {"name": "High", "cost": 100, "from": {"row": 1, "column": 1}, "to": {"row": 1, "column": 3}, "width_m": 1, "height_m": 1, "length_m": 10, "floor_depth_m": -0.5},
        {"name": "Low", "cost": 150, "from": {"row": 1, "column": 1}, "to": {"row": 1, "column": 3}, "width_m": 1, "height_m": 1, "length_m": 10}
      ],
      "frontages": [{"name": "Homes", "from": {"row": 1, "column": 3}, "to": {"row": 1, "column": 3}, "clear_within_h": 150}]
    }

- Right answer: High misses Homes, and Low is recommended. With the sea H metres over its floor, an opening 1 m wide passes at most 1.705 × H^1.5 m³/s. That's critical flow with no losses at all, which the shallow water equations also give. Over this run it lets in at most 361,600 m³, even if the pond never pushes back. A separate model of the pond, with that limit, lets in about 320,000 m³ and clears after 186 h.
- The program: "Recommended: High", with 441,814 m³ in, and Homes clear after 136.5 h. A step of 2 s makes almost no difference.
- Without that limit, the separate model gives the program's 136.4 h. With or without it, it gives the program's 33.6 h for Low. So the comparison favours high culverts over deep ones.
- It needs a culvert that's above the water at one end for part of the tide, and small enough to hold the pond back. In eight other such ponds, the clearing time was 15% to 30% too short. Where the pond nearly kept up with the sea, it was usually within 3%.

**2. A very short culvert, such as a sluice in a dock gate, gets a false peak current, and is refused.**

    {
      "cell_size_m": 100,
      "basin": ["~ # 2 2 2 2",
                "~ # 2 2 2 2"],
      "tide": {"constituents": [{"amplitude_m": 2, "period_h": 12.42}, {"amplitude_m": 0.6, "period_h": 12, "phase_deg": 180}]},
      "culverts": [{"name": "Sluice", "cost": 100, "from": {"row": 1, "column": 1}, "to": {"row": 1, "column": 3}, "width_m": 1, "height_m": 1, "length_m": 0.5}],
      "moorings": [{"name": "Mouth", "at": {"row": 1, "column": 3}, "limit_m_s": 8}]
    }

- Right answer: Sluice is recommended, with a peak of 6.93 m/s. The program itself gives that with `step_s` at 59, 45, 30 or 10. Even the highest tide, 4.6 m over the culvert's floor, could drive only 7.8 m/s against its entry and exit losses.
- The program: at the default step, "Nothing is recommended", and Sluice is "too fast at Mouth", with a peak of 8.983 m/s.
- With 200 m cells and a `length_m` of 0.3, it reports 11.9 m/s, against 7.52 with a 10 s step. Water that fell freely through the tide's whole range would reach 10.1.
- It's uncommon, and errs on the safe side. At the default step, I saw it only with culverts of 1 m or shorter, in docks of 8 hectares or more, and with the mooring at or near the mouth.

### For the owner to decide
- **Should one cell be enough to get a culvert recommended?** A cell that's close to `clear_below` gains or loses a whole tide on the slightest change. In a dock of under about 100 cells, that alone passes the 0.1 h that counts as improving it. Below, Pipe carries 0.05% of the flow, and is recommended for 0.5 h, nearly all from row 2, column 7. With `step_s` at 30, it saves 0.02 h, and nothing is recommended.

      {
        "cell_size_m": 100,
        "basin": ["~ #   2.7 2.9 #   2.6 6.2 6.2 4.0",
                  "~ #   4.4 #   6.9 3.1 4.8 #   2.6",
                  "~ 3.3 4.0 4.0 5.5 #   4.7 6.4 #",
                  "~ #   #   6.7 6.5 6.8 3.9 4.6 3.2"],
        "tide": {"constituents": [{"amplitude_m": 1.3, "period_h": 12.42, "phase_deg": 180}, {"amplitude_m": 0.4, "period_h": 12, "phase_deg": 180}]},
        "culverts": [{"name": "Pipe", "cost": 100, "from": {"row": 3, "column": 1}, "to": {"row": 2, "column": 7}, "width_m": 1, "height_m": 0.5}]
      }

- **Should sea that an island seals off still be the sea?** Take `["~ ~ ~ 3 3 3", "~ # # 3 3 3"]`, and put an island on row 1, column 2, which blocks the only approach. The `~` behind it still supplies tides and takes away dye. So the dock clears exactly as it did without the island, and no cell is listed as cut off. Nothing warns a planner who draws an approach channel as `~`.
- **Should README.md say that the default step can also overstate a current?** In nine of the 150 random docks, a mooring in deep water had a peak 30% to 50% higher than with a 3 s step, such as 0.193 m/s against 0.130. A safe layout could be refused for that.
- **Should README.md advise cropping the drawing?** Walls and open sea cost time too. The example took about three times as long, four minutes, when I padded it to 100 by 100 cells with them. A dock of 41 cells went from 0.4 s to 10 s.
