# dockflush

dockflush is a command for planners who are turning an old dock into a waterfront, and don't want stagnant water under the new windows. You draw the dock as a grid of depths, and give it the tides and the culverts that you might build. It dyes the dock's water, runs the tides, and maps how long each part takes to clear. Then it recommends the culverts that help most for their cost, without making the current too fast for moored boats.

It's for comparing options, and hasn't been calibrated against a real dock. Read [the model's limits](#the-model-and-its-limits) before you rely on a result.

## Running it

From this folder, build the command and run it on the example:

    stet build -o out/dockflush
    out/dockflush example/old-dock.json

The run takes about a minute on four cores, and prints nothing until it's done. It spends about 10 s trying each *layout*, which is a choice of culverts to build. The rest goes on [the long check](#the-long-check), which tries the best layout's moorings on a whole year of tides.

The report begins with the ranking. These are the first three of its ten layouts:

    Recommended: Graving Dock, at a cost of 120,000. The average cell clears 9.1 h sooner.
    Days of tides tried at the moorings: 365 for this layout, 15 for lower ranks.

    Rank  Layout                         Cost  Sooner by  Cost per hour  Verdict
       1  Graving Dock                120,000      9.1 h      13,163.57  recommended
       2  Pontoon Cut + Graving Dock  270,000     13.2 h      20,485.21  too fast at Houseboats
       3  East Quay + Graving Dock    540,000     16.6 h      32,607.05  within limits

"Sooner by" is how much sooner the average cell clears than with no new opening, and "Cost per hour" is the cost of each of those hours. The best value that keeps every mooring's limit is recommended.

### Reading a map

Next comes a map of the dock with no new opening, and later one with the recommended layout. This is the example's first:

    Each digit in a map is 12 h of clearing time: 0 is under 12 h, 1 is under 24 h, and so on.
    ! not clear in 15 days   X cut off   _ dry   ~ sea   ^ island   . wall

    == With no new opening ==

       1       5        10        15        20        25        30
     1 ~ . . . . . . . . . . . . . . . . . . . . . . . . . . . . . . .
     2 ~ . . . 6 6 6 6 6 . . . . . . . . . . . . . . . . . . . . . . .
     3 ~ . . . 5 6 6 6 6 . . . . . 6 6 6 6 . . . . . . X X X . . . . .
     4 ~ . . . 5 6 6 6 6 . . . . . 6 6 6 6 . . . . . . X X X . . . . .
     5 ~ . . . 5 5 6 6 6 . . . . . 6 6 6 6 . . . . . . X X X . . . . .
     6 ~ . . . 5 5 6 6 6 . . . . . 6 6 6 6 . . . . . . X X X . . . . .
     7 ~ . . . 5 5 5 5 5 . . . . . 6 5 5 5 . . . . . . X X X . . . . .
     8 ~ . . . 5 5 5 5 5 . . . . . 5 5 5 5 . . . . . . . . . . . . . .
     9 ~ . . . 5 4 5 5 5 . . . . . 5 5 4 4 . . . . . . . . . . . . . .
    10 ~ . . . 4 4 4 5 5 4 4 4 4 4 4 4 4 5 5 5 5 5 5 5 5 5 5 6 6 . . .
    11 ~ . . . 4 4 4 4 4 4 4 4 4 4 4 4 4 4 4 5 5 5 5 5 5 5 5 5 5 . . .
    12 ~ . . . 4 4 4 3 3 3 3 3 3 3 3 3 3 3 ^ ^ ^ 5 5 5 5 5 5 5 5 . . .
    13 ~ . . . 3 3 3 3 2 2 2 2 2 2 2 2 1 1 ^ ^ ^ 4 4 4 4 4 5 5 5 . . .
    14 ~ 2 2 3 3 2 2 2 2 1 1 1 1 1 1 1 1 1 ^ ^ ^ 3 3 3 4 4 4 5 5 . . .
    15 ~ 1 1 1 1 1 1 1 1 1 1 1 1 1 1 1 1 1 1 2 2 3 3 3 3 4 4 5 5 . . .
    16 ~ . . . 1 1 1 1 1 1 1 1 1 1 1 1 1 1 2 2 2 3 3 3 3 4 5 5 5 . . .
    17 ~ . . . 1 1 1 1 1 1 1 1 1 1 1 1 2 2 2 2 3 3 3 3 4 4 5 5 5 . . .
    18 ~ . . . . . . . . . . . . . . . . . . . . . . . . . . . . . . .
    19 ~ . . . . . . . . . . . . . . . . . . . . . . . . . . . . . . .
    20 ~ ~ ~ ~ ~ ~ ~ ~ ~ ~ ~ ~ ~ ~ ~ ~ ~ ~ ~ ~ ~ ~ ~ ~ ~ ~ ~ ~ ~ ~ ~ ~

Each symbol is a cell of your drawing, with rows numbered down the side and columns along the top. A digit says when the cell clears, which is when the dyed water in it falls below `clear_below`, 37% by default, and stays there. Here each digit is 12 hours, so the 1s by the entrance in row 15 clear in 12 to 24 hours, and the 6s at the ends of the arms take 72 to 84. The hours in a digit are the same for all the maps of one report, but can differ between reports.

An `X` has no way to the sea, like the graving dock at the top right. A `!` has a way, but doesn't clear within the study's days. A `_` is dry, which means that it never has 10 cm of water.

Under each map, the report lists the slowest corners, the cells that are cut off, the peak current at each mooring, and the water and dye through each *opening*, which is an entrance or a culvert. Peaks are rounded up, so still water may show as 0.001 m/s, except at a berth that could dry.

### Options

| Option | |
|-|-|
| `--together N` | Try up to N culverts in one layout (2 by default). |
| `--promised NAME` | Try only the layouts that include this culvert. See [A promised culvert](#a-promised-culvert). |
| `--all` | Detail every layout. |
| `--json` | Print every layout as JSON, in order of rank, with each cell's time and each frontage's result. A layout's `mooring_days` is the long check's days if it had one, and else `days`. |

It exits with 0 after any report, 1 if the solver diverges, 2 for bad input, and 3 if output was lost. A closed pipe, as with `| head`, ends it quietly with 141.

## The plan

A plan is one JSON file. Start from [example/old-dock.json](example/old-dock.json). A place is `{"row": 1, "column": 1}`, counted from the top left.

| Key | |
|-|-|
| `cell_size_m` | The side of a square cell. |
| `basin` | A string for each row, with spaces between cells: `#` for a wall, `~` for the sea, or a depth in metres below your datum (negative if above it). The grid's edge is a wall, and cells that touch only at a corner aren't joined. |
| `tide` | `constituents`, each with `amplitude_m`, `period_h` and an optional `phase_deg`, and an optional `mean_level_m` above the datum. Each adds amplitude × cos(360° × t / period − phase). The dye is released at t = 0. Release it at neaps, as the example does, to see the worst case. |
| `culverts` | Optional. Each has a `name`, a whole `cost`, the water cells `from` and `to`, `width_m` and `height_m`. It runs straight and lies on the shallower bed, unless you give `length_m` or `floor_depth_m`. |
| `islands` | Optional. Each has a `name`, and the corners `from` and `to` of a rectangle. It covers both dock and sea, so nothing can be moored there, and no culvert can end there. Islands are in every layout, and aren't ranked. |
| `moorings` | Optional. Each has a `name`, a dock cell `at`, and `limit_m_s`. |
| `frontages` | Optional. Each has a `name`, the corners `from` and `to` of a rectangle with some dock in it, and a target, `clear_within_h`. That's a whole number of hours, at least 1 and less than 24 × `days`. They may overlap. |
| `model` | Optional: `days` to study (15), `mooring_days` for the long check (365), the share of dye that's `clear_below` (0.37), Manning's `roughness` (0.025), `dispersion_m2_s` (0.02), and the longest `step_s` (60). |

## Frontages

The average can hide slow water under the windows. In the example, Graving Dock slows the east end from 73 hours to 92. To ask that it clears within 60, add this to the plan:

    "frontages": [
      {"name": "East end", "from": {"row": 10, "column": 27}, "to": {"row": 17, "column": 29}, "clear_within_h": 60}
    ],

The report then begins:

    Recommended: East Quay, at a cost of 420,000. It's the cheapest safe layout that meets every target.
    Days of tides tried at the moorings: 365 for this layout, 15 for lower ranks.

    Rank  Layout                         Cost  Sooner by  Cost per hour  Hours over  Verdict
       1  East Quay                   420,000      3.8 h     110,576.55       0.0 h  recommended
       2  East Quay + Pontoon Cut     570,000      4.9 h     116,479.35       0.0 h  too fast at Houseboats
       3  East Quay + North Arm       730,000      5.8 h     125,819.46       0.0 h  within limits
       4  East Quay + Graving Dock    540,000     16.6 h      32,607.05      11.3 h  misses East end

A table follows each map. Here it is with no new opening, and then with East Quay:

    Frontage  Slowest cell       Clear after  Target
    East end  row 10, column 29       72.8 h    60 h  missed

    Frontage  Slowest cell       Clear after  Target
    East end  row 10, column 27       49.5 h    60 h

A frontage is judged by its slowest dock cell that isn't dry in that layout. Cut off is slowest, then not clear, then the latest to clear. The target is met if that cell clears at or before it, or if every cell is dry. Times are compared unrounded, so "60.0 h" can miss a target of 60.

A layout's *hours over* is the sum of the time by which each frontage misses, where cut off and not clear count as the whole study. The ranking rounds it up to a tenth. Layouts are ranked by fewest hours over, then lower cost, then greater saving. The first that meets every target and keeps the moorings' limits is recommended, even if the average cell clears no sooner. If the dock already meets every target, nothing is recommended, unless a culvert is promised.

In the JSON, the baseline and each layout's `flushing` have `hours_over`, unrounded, and `frontages`. Each of those has its `name`, `target_h`, whether it's `met`, and the `slowest` cell's place, `state` and `clearing_h`. The place is null for a dry frontage, and the time is null unless the cell clears.

## A promised culvert

If one opening is already agreed, `--promised NAME` finds the best scheme that includes it. NAME is exactly the name of one of the plan's culverts, and any other is bad input.

With a target of 80 hours at the east end, the example needs no new opening. But Graving Dock slows that end to 92, so with `--promised "Graving Dock"` the report begins:

    Recommended: East Quay + Graving Dock, at a cost of 540,000. It's the cheapest safe layout that meets every target.
    Days of tides tried at the moorings: 365 for this layout, 15 for lower ranks.
    Only layouts with Graving Dock were tried.

    Rank  Layout                         Cost  Sooner by  Cost per hour  Hours over  Verdict
       1  East Quay + Graving Dock    540,000     16.6 h      32,607.05       0.0 h  recommended
       2  Pontoon Cut + Graving Dock  270,000     13.2 h      20,485.21      10.5 h  too fast at Houseboats
       3  North Arm + Graving Dock    430,000     11.9 h      36,054.74      11.8 h  misses East end
       4  Graving Dock                120,000      9.1 h      13,163.57      11.8 h  misses East end

The promised culvert counts towards `--together`, and its cost is part of each layout's. Savings are still measured against the dock with no new opening. The recommendation is chosen among these layouts by the usual rules, with two differences:

- With frontages, it doesn't matter that the dock already meets every target, since it won't stay as it is.
- Without frontages, if no layout both improves the dock and keeps the limits, the promised culvert is recommended alone: "It's promised, and nothing more is worth building." **It still has to keep the moorings' limits, through the long check.** If it's too fast, nothing is recommended, and its verdict says where.

## The long check

Every layout's moorings are tried on the study's own days, and on the day around each of the fastest, highest and lowest tides of the year after the release. Another tide can be worse, so a layout is recommended only after a long check: every tide of `mooring_days` (1 to 36500), or of `days` if that's longer. Its peaks become those that a study of that length gives.

The check goes down the ranking, to each layout that improves the dock and keeps the limits so far, and stops at the first that passes. With frontages, a layout has to meet every target in place of improving the dock, and none is checked if the dock already meets them and nothing is promised. Without frontages, if none passes, a promised culvert alone is checked last. One that fails keeps its rank, and is shown as too fast, with its new peaks. A plan without moorings has no long check.

**The limits aren't promised beyond the long check.** A later year may have a worse tide, and a lower rank that's "within limits" hasn't had the check.

The check runs on one core, for one layout after another. With the defaults, it takes about 17 times as long as a layout's own study. That's about 50 s for each layout of the example that needs it. Lower `mooring_days` while you're drafting.

## The model and its limits

The program solves the shallow water equations semi-implicitly on a staggered grid, with advection, bed friction, culvert losses, and wetting and drying. The example's 11 layouts take about 10 s on four cores, before the long check. A dock of 100 by 100 cells takes about 40 s for each simulated day of each layout, with a layout on each core. Strong dispersion in small cells is far slower, since the work of mixing grows with `dispersion_m2_s` over a cell's area.

The model hasn't been calibrated against a real dock. It has no wind, salinity layers or Coriolis force, and dye that reaches the sea never returns. It has these limits too:
- Coarse cells smear both the dye and narrow jets, so leave a margin in the current limits, and rerun a close call with smaller cells.
- Rerun a close call with a shorter `step_s` too. It can raise or lower a peak, and in a small dock one cell can make a saving of 0.1 h.
- A culvert holds no water of its own, which flatters a long one.
- Every `~` is open sea, even behind an island, so draw approach channels with depths.
- At neaps, high ponds and flats may be mapped as dry, and then meet any target and count in no saving. Rerun those at springs.
- Spare walls and sea cost time, so crop the drawing.

With the higher water H metres over its floor, a culvert passes at most 1.705 × width × H^1.5 m³/s, which is critical flow. Water that's held to that runs at 2.557 × √H m/s, and a mooring at the mouth feels at least that. A step in which a culvert is held takes about twice as long.

The tide can rush over a berth that has dried. So once a mooring that the sea can reach has had under 10 cm of water, the run takes steps of 5 s, or down to 1 s in cells under 25 m. **Such a plan can take 12 to 60 times as long,** and so can its long check. A berth in a hollow that keeps 10 cm gets no such steps, so shorten `step_s` for it yourself.

A cell is cut off if it has no way to the sea below the highest tide. That's the highest level that the sea really reaches in a year, or in `days` or `mooring_days` if either is longer. So `mooring_days` changes no saving, rank, clearing time or account while it's 365 or less, but a longer one may find a higher tide that opens a way.

`days` can change the ranking: water that's cut off or never clears counts as stale for the whole study, so a longer one favours opening a pond.

## What's proved

These rules hold for every plan whose study finishes. They're about the figures that the program works out, and not about how well those match a real dock. Several rest on figures that are only tested, such as when each cell clears, and the next section lists those.

For each layout:
- Each culvert, mooring and frontage is kept, where the plan puts it and with its own cost, limit or target. No part of an island is left as dock or sea.
- Water and dye move only along the layout's open ways, and the model has every one of those. A way joins two water cells that share a side, or the ends of one of that layout's culverts. It's open if both beds are below the highest tide, and a culvert also needs its floor below that tide and its roof above both beds.
- Each cell holds exactly the water and dye that it began with, plus what came in, less what went out. No dock cell holds less than nothing, or more dye than water.
- Each culvert, and each side between the sea and the dock, is counted under exactly one opening. The openings' totals come from that layout's own run, and account for all that the dock gains or loses.
- The cut-off list has exactly the dock cells that no chain of open ways joins to the sea. A listed cell never counts as cleared, and adds nothing to the time that the layout saves.
- Ground that dries out stale waits for the dock cells joined to it, and for what they wait for, and no longer. It never waits across the sea or a dry cell.
- The long check changes only the layout's peaks, and a peak that was over its limit stays over.

For the ranking, and the choice among the layouts in it:
- The ranking has exactly the choices of 1 to `--together` culverts. With `--promised`, it has exactly those that include that culvert.
- Each layout has the cost and the simulated results of the culverts that it names. Its saving is the sum of its cells' savings against the dock with no new opening. So `--promised` changes no layout's cost, clearing times, saving, cut-off list or accounts.
- In the recommended layout, the computed current in each mooring's cell is within its limit at every step. That covers the study, the long check, and the day around each of the year's harshest tides.
- Without frontages, layouts are in order of value, which is saving for their cost. The cheaper comes first in a tie. A layout *improves* the dock if its saving averages at least 0.1 h over the cells that aren't dry today. Of the layouts that improve the dock and would pass the long check, the best value is recommended, and any that improves it at better value has a peak over a mooring's limit. If there's no such layout, a promised culvert is recommended alone, so long as it passes the long check. Otherwise nothing is.
- With frontages, layouts are in order of hours over, then cost, then saving. A layout's hours over are 0 exactly when it meets every target. If the dock already meets every target and no culvert is promised, nothing is recommended. Otherwise, of the layouts that meet every target and would pass the long check, the cheapest is recommended.
- In the recommended layout, every dock cell of every frontage clears within its target or is dry. So none of those cells is cut off, unless it's dry.

## What's only tested

The proved rules take these figures as given, so a mistake in one could still change a recommendation:
- Tests check when each cell was last stale, and whether it counts as dry. Savings, frontages and the wait of dried ground are judged from those.
- They check the level of the highest tide. It decides which ways are open, and so which cells are cut off.
- They check how the year's harshest tides are found, and how a cell's current is worked out.
- They check how much moves in each step. The hydraulics are compared with still water, the tidal prism, a seiche, a standing tide, Manning's formula and a culvert's head loss, and the carrying of the dye with a plain model.

The rest is only tested too:
- The plan's JSON and its drawing are read correctly, and bad plans are refused, as is a promise of an unknown culvert.
- A study finishes, and doesn't diverge.
- A run starts with the water that the highest tides would have left in the dock.
- No culvert passes more than critical flow, and a sluice has no false peak. The peak at a berth that dries is close to what a step of one second gives.
- A reported peak isn't too high. The long check goes to the right layouts besides the recommended one, and its peaks equal those of a study that long.
- The accounts cover the whole run from the dye's release, and the right sides are grouped as one entrance.
- A layout that misses a target has the right hours over, and the right cell is shown as slowest. Frontages change no clearing time, saving, cut-off list or account.
- The command line works as described, and the text, the maps and the JSON show the study's results. The proofs stop at the study that these are printed from.

Indexes, overflow and the ranges of a plan's numbers are checked at run time.

## Working on it

`stet prove` checks the proofs, and `stet test --scripts` runs the tests. Each module's tests are beside it in src/. Those in src/main.tests and src/command/ run the whole command on a plan in test/plans/, and many compare its output with a file in test/reports/ that's named for the plan and the options. [NOTES.md](NOTES.md) has the rules that must always hold, and the smaller ones that this page leaves out.
