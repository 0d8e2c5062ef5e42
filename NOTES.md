# Notes

## Open questions
- Are the proposed islands choices to rank, or part of the scheme? They're taken as part of the scheme, so every layout has them, and only culverts are ranked.
- What is "improvement"? It's taken as the fall in the dock's average clearing time, with every cell weighed alike.
- Is the best value always the one to recommend? It is here, even where a costlier layout would clear more water.

## Rules that must always hold
1. No water or dye appears or vanishes: what a cell holds is what it began with, plus what came in, less what went out.
2. Neither water nor dye crosses a wall or an island, except through a culvert that the layout has.
3. The cells listed as cut off are exactly those with no way to the sea.
4. A cell that's cut off is never credited with flushing.
5. A layout that exceeds the current limit at a mooring is never recommended.
6. No safe layout improves the dock more for its cost than the one that's recommended.
