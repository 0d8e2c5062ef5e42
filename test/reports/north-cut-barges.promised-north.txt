Nothing is recommended: no layout both clears the dock sooner and keeps the current limits.
Only layouts with North Cut were tried.

Rank  Layout                   Cost  Sooner by  Cost per hour  Verdict
   1  North Cut + Pond Cut  130,000      6.7 h      19,539.08  too fast at Barges
   2  North Cut + East Cut  380,000      1.8 h     212,686.57  too fast at Barges
   3  North Cut              80,000     -0.4 h              -  too fast at Barges

Each digit in a map is 6 h of clearing time: 0 is under 6 h, 1 is under 12 h, and so on.
! not clear in 5 days   X cut off   _ dry   ~ sea   ^ island   . wall

== With no new opening ==

  1       5
1 ~ . 6 5 . X
2 ~ . 5 5 . .
3 ~ 3 5 5 7 8
4 ~ . . . . .
5 ~ ~ ~ ~ ~ ~

Slowest corners  Clear after
row 3, column 6       49.6 h
row 1, column 3       38.4 h

Cut off from the sea: 1 cell
  row 1, column 6

Mooring  Peak m/s  Limit
Barges      0.004  0.001  too fast
Skiffs      0.002      9

Opening (m³)                  Water in  Water out  Dye in   Dye out
entrance at row 3, column 2  389,573.3  414,725.9     0.0  74,168.0

In the dock (m³)  At release  At the end  Unaccounted
water               81,600.0    56,447.4          0.0
dye                 81,600.0     7,432.0          0.0
