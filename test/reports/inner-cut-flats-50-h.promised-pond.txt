Recommended: Pond Cut + Inner Cut, at a cost of 70,000. It's the cheapest safe layout that meets every target.
Only layouts with Pond Cut were tried.

Rank  Layout                   Cost  Sooner by  Cost per hour  Hours over  Verdict
   1  Pond Cut + Inner Cut   70,000      6.9 h      10,101.01       0.0 h  recommended
   2  Pond Cut + East Cut   350,000     10.4 h      33,686.24       0.0 h  within limits
   3  Pond Cut               50,000      5.9 h       8,438.82       7.1 h  misses East flats

Each digit in a map is 12 h of clearing time: 0 is under 12 h, 1 is under 24 h, and so on.
! not clear in 5 days   X cut off   _ dry   ~ sea   ^ island   . wall

== With no new opening ==

  1       5
1 ~ . 3 2 . X
2 ~ . 2 2 . .
3 ~ 1 2 2 3 4
4 ~ . . . . .
5 ~ ~ ~ ~ ~ ~

Frontage    Slowest cell     Clear after  Target
East flats  row 3, column 6       49.6 h    50 h

Slowest corners  Clear after
row 3, column 6       49.6 h
row 1, column 3       38.4 h

Cut off from the sea: 1 cell
  row 1, column 6

Opening (m³)                  Water in  Water out  Dye in   Dye out
entrance at row 3, column 2  389,573.3  414,725.9     0.0  74,168.0

In the dock (m³)  At release  At the end  Unaccounted
water               81,600.0    56,447.4          0.0
dye                 81,600.0     7,432.0          0.0

== With Pond Cut + Inner Cut ==

  1       5
1 ~ . 3 2 . 5
2 ~ . 2 1 . .
3 ~ 1 2 2 3 3
4 ~ . . . . .
5 ~ ~ ~ ~ ~ ~

Frontage    Slowest cell     Clear after  Target
East flats  row 3, column 6       47.0 h    50 h

Slowest corners  Clear after
row 1, column 6       69.3 h
row 1, column 3       36.5 h

Cut off from the sea: none

Opening (m³)                  Water in  Water out    Dye in   Dye out
entrance at row 3, column 2  432,862.9  460,813.9       0.0  80,501.6
Pond Cut (within the dock)    43,288.7   46,087.0  13,601.9  20,091.8
Inner Cut (within the dock)       16.2   12,262.3      16.1   3,482.9

In the dock (m³)  At release  At the end  Unaccounted
water               81,600.0    53,649.0          0.0
dye                 81,600.0     1,098.4          0.0
