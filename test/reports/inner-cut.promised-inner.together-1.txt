Recommended: Inner Cut, at a cost of 20,000. The average cell clears 1.1 h sooner.
Only layouts with Inner Cut were tried.

Rank  Layout       Cost  Sooner by  Cost per hour  Verdict
   1  Inner Cut  20,000      1.1 h      18,154.31  recommended

Each digit in a map is 6 h of clearing time: 0 is under 6 h, 1 is under 12 h, and so on.
! not clear in 5 days   X cut off   _ dry   ~ sea   ^ island   . wall

== With no new opening ==

  1       5
1 ~ . 6 5 . X
2 ~ . 5 5 . .
3 ~ 3 5 5 7 8
4 ~ . . . . .
5 ~ ~ ~ ~ ~ ~

Slowest corners  Clear after
row 3, column 6       49.6 h
row 1, column 3       38.4 h

Cut off from the sea: 1 cell
  row 1, column 6

Opening (m³)                  Water in  Water out  Dye in   Dye out
entrance at row 3, column 2  389,573.3  414,725.9     0.0  74,168.0

In the dock (m³)  At release  At the end  Unaccounted
water               81,600.0    56,447.4          0.0
dye                 81,600.0     7,432.0          0.0

== With Inner Cut ==

  1       5
1 ~ . 6 6 . X
2 ~ . 5 5 . .
3 ~ 3 5 5 5 7
4 ~ . . . . .
5 ~ ~ ~ ~ ~ ~

Slowest corners  Clear after
row 3, column 6       47.5 h
row 1, column 3       39.1 h

Cut off from the sea: 1 cell
  row 1, column 6

Opening (m³)                  Water in  Water out  Dye in   Dye out
entrance at row 3, column 2  389,573.3  414,725.9     0.0  74,261.2
Inner Cut (within the dock)        2.4   10,894.6     2.4   3,107.2

In the dock (m³)  At release  At the end  Unaccounted
water               81,600.0    56,447.4          0.0
dye                 81,600.0     7,338.8          0.0
