# Notes

## Rules that must always hold
1. No water or dye appears or vanishes: what a cell holds is what it began with, plus what came in, less what went out. The openings account for all that the dock gains or loses, and no cell holds more dye than water.
2. Neither water nor dye crosses a wall or an island, except through a culvert that the layout has.
3. The cells listed as cut off are exactly those with no way to the sea below the highest tide.
4. A cell that's cut off is never credited with flushing.
5. A layout that exceeds the current limit at a mooring is never recommended, even if it's a promised culvert. A recommended layout keeps every mooring's limit at every step of the long check.
6. Without frontages: of the layouts that are ranked, none that improves the dock and would pass the long check is better value than the recommended one. One is recommended if any qualifies. If none does, a promised culvert is recommended alone, so long as it passes the long check.
7. With frontages, a recommended layout clears every frontage's water within its target. Water that's cut off never meets a target.
8. With frontages, no cheaper layout in the ranking would both meet every target and pass the long check. One is recommended if any would, unless the dock already meets every target and no culvert is promised, and then none is.
9. Frontages change no clearing time, saving, cut-off list or account.
10. The ranking has exactly the layouts of 1 to `--together` culverts. With `--promised`, it has exactly those of them that include the promised one.
11. `--promised` changes no layout's cost, clearing times, saving, cut-off list or accounts.
12. No culvert passes more than 1.705 × width × H^1.5 m³/s, where H is the higher water's height over its floor. Water that's held to that runs at 2.557 × √H m/s or more, which a mooring at either mouth feels.
13. A cell that dries out while it's stale, and isn't covered again in the run, clears when the dock cells joined to it do, by a side or a culvert. It waits for nothing else, and never across the sea or a cell that's mapped as dry.

## Other rules
- The grid's edge is a wall, and cells that touch only at a corner aren't joined.
- The highest tide is the highest level that the sea really reaches, from 25 hours before the release to 25 hours after the longest of 365 days, `days` and `mooring_days`. It's found to within a millimetre, and errs low.
- A bed or a culvert's floor at or above the highest tide passes nothing, so such a cell is itself listed as cut off.
- Islands are part of every layout, and aren't ranked.
- An island covers both the dock and the sea in its rectangle. A mooring or a culvert's end on an island or a wall is refused.
- Any part of a culvert that's below the bed at either end carries nothing. So its H is measured from the higher bed, if that's above its floor.
- A culvert's limit for a step comes from the levels as that step begins.
- A run starts at rest, at the highest water of the 25 hours before the release, with every cell filled to that level. A pond that only higher tides reach starts full to its sill.
- A cell clears at the last time that it's stale. The run goes on for 25 hours past the study's days to see that the dye stays away, and the accounts cover those hours too.
- Water under 10 cm deep is never stale. A cell that's never deeper is mapped as dry, even if it's cut off.
- A cell that's cut off or never clears counts as taking the whole study.
- Improvement is the fall in the average clearing time, over the cells that aren't dry today, all weighed alike. One that a layout leaves dry still counts, and saves nothing. A layout isn't charged for flooding a dry hollow with water that goes stale.
- Without frontages, the best value that's safe is recommended, even where a costlier layout would clear more water.
- A layout improves the dock only if the average cell clears at least 0.1 h sooner. A tie in value goes to the cheaper layout.
- A frontage leaves out a cell that's mapped as dry, even if it's cut off. So a layout can meet a target by leaving a frontage dry, or miss one by flooding it.
- Of a frontage's equally slow cells, the one shown is in the top row, and then on the left.
- Whether the dock already meets every target doesn't depend on its moorings.
- With frontages, no verdict reads "no improvement", but a layout that doesn't improve the dock still has no cost per hour.
- An empty list of frontages is the same as none.
- A layout names its culverts in the plan's order, even if one is promised.
- Only one culvert can be promised. If `--promised` is repeated, the last one counts.
- A promised culvert that's recommended alone without improving the dock keeps its rank, and has no cost per hour. A lower rank may then have failed the long check, though the report's second line gives only the study's days for lower ranks.
- A mooring's peak covers the whole run, and also the days around the fastest, the highest and the lowest tide of the year after the release. The peak may equal the limit.
- A mooring that dries shortens the step for the whole dock, so adding one can shift clearing times and accounts a little.
- A mooring's peak includes a pond's first draining, since a run starts with the dock full.
- A mooring in the cell where a culvert opens feels the culvert's full speed.
- Sides that face the sea are one entrance if they belong to one dock cell, or if both their dock cells and their sea cells touch.
- A time that rounds to zero is printed with no sign.
- Dye is reported as the volume of the dock's original water. For a culvert within the dock, "in" runs from `from` to `to`.
- Up to eight corners are listed, slowest first, leaving out any that's cut off or within two cells of a listed one.
