Nothing is recommended: no layout both meets every target and keeps the current limits.

Rank  Layout       Cost  Sooner by  Cost per hour  Hours over  Verdict
   1  Pond Cut   50,000     29.9 h       1,670.84      19.4 h  misses East flats, Pond houses
   2  East Cut  300,000      1.6 h     184,426.23     300.0 h  misses Pond houses

Each digit in a map is 6 h of clearing time: 0 is under 6 h, 1 is under 12 h, and so on.
! not clear in 15 days   X cut off   _ dry   ~ sea   ^ island   . wall

== With no new opening ==

  1       5
1 ~ . 6 5 . X
2 ~ . 5 5 . .
3 ~ 3 5 5 7 8
4 ~ . . . . .
5 ~ ~ ~ ~ ~ ~

Frontage     Slowest cell     Clear after  Target
East flats   row 3, column 6       49.6 h    48 h  missed
Pond houses  row 1, column 6      cut off    60 h  missed

Slowest corners  Clear after
row 3, column 6       49.6 h
row 1, column 3       38.4 h

Cut off from the sea: 1 cell
  row 1, column 6

Opening (m³)                    Water in    Water out  Dye in   Dye out
entrance at row 3, column 2  1,071,374.8  1,071,375.5     0.0  74,879.1

In the dock (m³)  At release  At the end  Unaccounted
water               81,600.0    81,599.3          0.0
dye                 81,600.0     6,720.9          0.0
