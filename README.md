# dockflush

Steps tides and a marker dye through a disused dock. It maps how long each corner takes to clear, and ranks possible culverts by improvement for their cost.

    stet build -o out/dockflush
    out/dockflush example/old-dock.json

The report begins with the ranking:

    Recommended: Graving Dock, at a cost of 120,000. The average cell clears 9.1 h sooner.

    Rank  Layout                         Cost  Sooner by  Cost per hour  Verdict
       1  Graving Dock                120,000      9.1 h      13,163.57  recommended
       2  Pontoon Cut + Graving Dock  270,000     13.2 h      20,485.21  too fast at Houseboats
       3  East Quay + Graving Dock    540,000     16.6 h      32,607.05  within limits

Then, with no new opening and with the recommended layout, it gives a map of clearing times, the slowest corners, the cells cut off from the sea, the peak current at each mooring, and the water and dye through each opening.

| Option | |
|-|-|
| `--together N` | Try up to N culverts in one layout (2 by default). |
| `--all` | Detail every layout. |
| `--json` | Print every layout as JSON, best value first, with each cell's time. |

It exits with 0 after any report, 1 if the solver diverges, 2 for bad input, and 3 if output was lost.

## The plan

A plan is one JSON file. Start from [example/old-dock.json](example/old-dock.json). A place is `{"row": 1, "column": 1}`, counted from the top left.

| Key | |
|-|-|
| `cell_size_m` | The side of a square cell. |
| `basin` | A string for each row, with spaces between cells: `#` for a wall, `~` for the sea, or a depth in metres below your datum (negative if above it). |
| `tide` | `constituents`, each with `amplitude_m`, `period_h` and an optional `phase_deg`, and an optional `mean_level_m` above the datum. Each adds amplitude × cos(360° × t / period − phase). The dye is released at t = 0. Release it at neaps, as the example does, to see the worst case. |
| `culverts` | Optional. Each has a `name`, a whole `cost`, the water cells `from` and `to`, `width_m` and `height_m`. It runs straight and lies on the shallower bed, unless you give `length_m` or `floor_depth_m`. |
| `islands` | Optional. Each has a `name`, and the corners `from` and `to` of a rectangle. They're in every layout. |
| `moorings` | Optional. Each has a `name`, a place `at`, and `limit_m_s`. |
| `model` | Optional: `days` to study (15), the share of dye that's `clear_below` (0.37), Manning's `roughness` (0.025), `dispersion_m2_s` (0.02), and the longest `step_s` (60). |

## The model

It solves the shallow water equations semi-implicitly on a staggered grid, with advection, bed friction, culvert losses, and wetting and drying. The example's 11 layouts take about 7 s on four cores. A dock of 100 by 100 cells takes about 40 s for each simulated day of each layout, with a layout on each core.

It's for comparing options, and hasn't been calibrated against a real dock. It has no wind, salinity layers or Coriolis force, and dye that reaches the sea never returns. Coarse cells smear both the dye and narrow jets, so leave a margin in the current limits, and rerun a close call with smaller cells.

## What's proved

- Each cell holds exactly the water and dye that it began with, plus what came in, less what went out. No dock cell holds less than nothing.
- The ways that water may take join only water cells that share a side, or the two ends of a chosen culvert.
- The cut-off list has exactly the dock cells that those ways don't join to the sea. Which sills the tide can top is only tested.
- A listed cell never shows as cleared, and only a cell that clears can count as time saved.
- The recommended layout's computed peak current is within the limit at every mooring. Finding the peaks is only tested.
- Of the layouts that were scored, none that's safe and improves the dock is better value than the one chosen, and one is chosen if any qualifies.

## What's only tested

- The hydraulics, against still water, the tidal prism, a seiche, a standing tide, Manning's formula and a culvert's head loss.
- That the simulation hands the right ways and layouts to the proved parts, and adds up the savings.
- The totals for each opening. Every report also prints what they leave unaccounted, which should be 0.
- Reading the plan, and the report's order, maps and wording.

Indexes and overflow are checked at run time.
