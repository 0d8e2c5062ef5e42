Recommended: Cut, at a cost of 100. It's the cheapest safe layout that meets every target.

Rank  Layout  Cost  Sooner by  Cost per hour  Hours over  Verdict
   1  Cut      100    225.5 h           0.44       0.0 h  recommended

Each digit in a map is 3 h of clearing time: 0 is under 3 h, 1 is under 6 h, and so on.
! not clear in 15 days   X cut off   _ dry   ~ sea   ^ island   . wall

== With no new opening ==

  1       5
1 ~ 0 . . .
2 ~ . . X X

Frontage  Slowest cell     Clear after  Target
Slip      row 1, column 2        0.1 h     6 h
Basin     row 2, column 4      cut off   100 h  missed

Slowest corners  Clear after
row 1, column 2        0.1 h

Cut off from the sea: 2 cells
  row 2, columns 4 to 5

Opening (m³)                 Water in  Water out  Dye in  Dye out
entrance at row 1, column 2      48.6       83.5     0.0     41.8

In the dock (m³)  At release  At the end  Unaccounted
water                6,402.0     6,367.1          0.0
dye                  6,402.0     6,360.2          0.0

== With Cut ==

  1       5
1 ~ 0 . . .
2 ~ . . 6 7

Frontage  Slowest cell     Clear after  Target
Slip      row 1, column 2        0.1 h     6 h
Basin     row 2, column 5       23.0 h   100 h

Slowest corners  Clear after
row 2, column 5       23.0 h
row 1, column 2        0.1 h

Cut off from the sea: none

Opening (m³)                 Water in  Water out  Dye in  Dye out
entrance at row 1, column 2      48.6       83.5     0.0     41.8
Cut                          66,173.8   66,585.8     0.0  6,360.0

In the dock (m³)  At release  At the end  Unaccounted
water                6,402.0     5,955.1          0.0
dye                  6,402.0         0.3          0.0
