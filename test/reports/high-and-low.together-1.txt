Recommended: Low, at a cost of 150. It's the cheapest safe layout that meets every target.

Rank  Layout  Cost  Sooner by  Cost per hour  Hours over  Verdict
   1  Low      150    134.4 h           1.12       0.0 h  recommended
   2  High     100      0.0 h              -      18.0 h  misses Homes

Each digit in a map is 6 h of clearing time: 0 is under 6 h, 1 is under 12 h, and so on.
! not clear in 7 days   X cut off   _ dry   ~ sea   ^ island   . wall

== With no new opening ==

  1
1 ~ . X

Frontage  Slowest cell     Clear after  Target
Homes     row 1, column 3      cut off   150 h  missed

Cut off from the sea: 1 cell
  row 1, column 3

In the dock (m³)  At release  At the end  Unaccounted
water              172,000.0   172,000.0          0.0
dye                172,000.0   172,000.0          0.0

== With Low ==

  1
1 ~ . 5

Frontage  Slowest cell     Clear after  Target
Homes     row 1, column 3       33.6 h   150 h

Slowest corners  Clear after
row 1, column 3       33.6 h

Cut off from the sea: none

Opening (m³)   Water in  Water out  Dye in    Dye out
Low           879,612.1  950,969.6     0.0  171,942.7

In the dock (m³)  At release  At the end  Unaccounted
water              172,000.0   100,642.5          0.0
dye                172,000.0        57.3          0.0
