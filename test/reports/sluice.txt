Nothing is recommended: no layout both clears the dock sooner and keeps the current limits.

Rank  Layout  Cost  Sooner by  Cost per hour  Verdict
   1  Sluice   100      0.0 h              -  no improvement

Each digit in a map is 1 h of clearing time: 0 is under 1 h, 1 is under 2 h, and so on.
! not clear in 15 days   X cut off   _ dry   ~ sea   ^ island   . wall

== With no new opening ==

  1       5
1 ~ . X X X X
2 ~ . X X X X

Cut off from the sea: 8 cells
  row 1, columns 3 to 6
  row 2, columns 3 to 6

Mooring  Peak m/s  Limit
Mouth       0.000    6.5

In the dock (m³)   At release   At the end  Unaccounted
water             2,376,000.0  2,376,000.0          0.0
dye               2,376,000.0  2,376,000.0          0.0
