Recommended: North Cut, at a cost of 80,000. It's promised, and nothing more is worth building.
Days of tides tried at the moorings: 9 for this layout, 5 for lower ranks.
Only layouts with North Cut were tried.

Rank  Layout                   Cost  Sooner by  Cost per hour  Verdict
   1  North Cut + Pond Cut  130,000      6.7 h      19,539.08  too fast at Skiffs
   2  North Cut + East Cut  380,000      1.8 h     212,686.57  too fast at Skiffs
   3  North Cut              80,000     -0.4 h              -  recommended

Each digit in a map is 6 h of clearing time: 0 is under 6 h, 1 is under 12 h, and so on.
! not clear in 5 days   X cut off   _ dry   ~ sea   ^ island   . wall

== With no new opening ==

  1       5
1 ~ . 6 5 . X
2 ~ . 5 5 . .
3 ~ 3 5 5 7 8
4 ~ . . . . .
5 ~ ~ ~ ~ ~ ~

Slowest corners  Clear after
row 3, column 6       49.6 h
row 1, column 3       38.4 h

Cut off from the sea: 1 cell
  row 1, column 6

Mooring  Peak m/s  Limit
Barges      0.004      9
Skiffs      0.002   0.01

Opening (m³)                  Water in  Water out  Dye in   Dye out
entrance at row 3, column 2  389,573.3  414,725.9     0.0  74,168.0

In the dock (m³)  At release  At the end  Unaccounted
water               81,600.0    56,447.4          0.0
dye                 81,600.0     7,432.0          0.0

== With North Cut ==

  1       5
1 ~ . 5 6 . X
2 ~ . 5 5 . .
3 ~ 3 5 5 7 9
4 ~ . . . . .
5 ~ ~ ~ ~ ~ ~

Slowest corners  Clear after
row 3, column 6       56.0 h
row 1, column 3       32.8 h

Cut off from the sea: 1 cell
  row 1, column 6

Mooring  Peak m/s  Limit
Barges      0.016      9
Skiffs      0.002   0.01

Opening (m³)                  Water in  Water out  Dye in   Dye out
entrance at row 3, column 2  344,908.2  372,459.6     0.0  63,518.5
North Cut                     44,845.7   42,446.9     0.0  10,525.5

In the dock (m³)  At release  At the end  Unaccounted
water               81,600.0    56,447.5          0.0
dye                 81,600.0     7,556.0          0.0
