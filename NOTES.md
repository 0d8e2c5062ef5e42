# Notes

## Rules that must always hold
1. No water or dye appears or vanishes: what a cell holds is what it began with, plus what came in, less what went out. The openings account for all that the dock gains or loses, and no cell holds more dye than water.
2. Neither water nor dye crosses a wall or an island, except through a culvert that the layout has.
3. The cells listed as cut off are exactly those with no way to the sea below the highest tide, and none of them is ever credited with flushing.
4. A cell that dries out while it's stale, and isn't covered again in the run, clears when the dock cells joined to it do, by a side or a culvert. It waits for nothing else, and never across the sea or a cell that's mapped as dry.
5. No culvert passes more than 1.705 × width × H^1.5 m³/s, where H is the higher water's height over its floor. Water that's held to that runs at 2.557 × √H m/s or more, which a mooring at either mouth feels.
6. A layout that exceeds the current limit at a mooring, at any step of the study or the long check, is never recommended, even if it's a promised culvert.
7. The ranking has exactly the layouts of 1 to `--together` culverts. With `--promised`, it has exactly those of them that include the promised one.
8. Without frontages: of the layouts that are ranked, none that improves the dock and would pass the long check is better value than the recommended one. One is recommended if any qualifies. If none does, a promised culvert is recommended alone, so long as it passes the long check.
9. With frontages: a recommended layout clears every frontage's water within its target, which water that's cut off never does. No cheaper layout in the ranking would both meet every target and pass the long check. One is recommended if any would, unless the dock already meets every target and no culvert is promised, and then none is.
10. Neither frontages nor `--promised` changes a layout's cost, clearing times, saving, cut-off list or accounts.

## Other rules
- The search for the highest tide runs 25 hours past each end of its span. It errs low, by at most a millimetre.
- A culvert's H comes from the levels as each step begins. Any part of a culvert that's below the bed at either end carries nothing, so H is measured from the higher bed, if that's above its floor.
- A run starts at rest, at the highest water of the 25 hours before the release, with every cell filled to that level. A pond that only higher tides reach starts full to its sill.
- A run goes on for 25 hours past the study's days to see that the dye stays away, and the accounts cover those hours too.
- Water under 10 cm deep is never stale. A cell that's never deeper is mapped as dry and left out of any frontage, even if it's also listed as cut off, as a bed at or above the highest tide is. So a layout can meet a target by leaving a frontage dry, or miss one by flooding it.
- The average saving weighs all cells alike. One that a layout leaves dry still counts, and saves nothing. A layout isn't charged for flooding a dry hollow with water that goes stale.
- A mooring's peak may equal its limit. It includes a pond's first draining, and the full speed of any culvert that opens in its cell.
- A mooring that dries shortens the step for the whole dock, so adding one can shift clearing times and accounts a little.
- Whether the dock already meets every target doesn't depend on its moorings. An empty list of frontages is the same as none.
- Of a frontage's equally slow cells, the one shown is in the top row, and then on the left.
- A layout that doesn't improve the dock has no cost per hour. With frontages, its verdict never reads "no improvement".
- If `--promised` is repeated, the last one counts. A layout names its culverts in the plan's order, even if one is promised.
- A promised culvert that's recommended alone without improving the dock keeps its rank. A lower rank may then have failed the long check, though the report's second line gives only the study's days for lower ranks.
- Sides that face the sea are one entrance if they belong to one dock cell, or if both their dock cells and their sea cells touch.
- Dye is reported as the volume of the dock's original water. For a culvert within the dock, "in" runs from `from` to `to`.
- Up to eight corners are listed, slowest first, leaving out any that's cut off or within two cells of a listed one.
- A time that rounds to zero is printed with no sign.
